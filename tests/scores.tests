import stretches { Counts, Score, Tally, compare }
import ./helpers { span, total_of }
import ./samples { mixed_tally }

const mixed_counts = Counts {
  correct: 1,
  loose_edges: 5,
  wrong_label: 3,
  wrong_label_and_edges: 4,
  merged: 2,
  missed: 6,
  ignored_references: 7,
  split: 8,
  invented: 9,
  ignored_predictions: 10,
}

test "every category is counted and summed" { expect mixed_tally().counts == mixed_counts }

test "lenient scoring forgives edges but not labels, and neither counts what's ignored" {
  expect mixed_tally().strict() == Score { hits: 1, references: 21, predictions: 30 }
  expect mixed_tally().lenient() == Score { hits: 6, references: 21, predictions: 30 }
}

test "one prediction over four references earns credit for one" {
  references = [span(0, 1), span(1, 2), span(2, 3), span(3, 4)]
  lenient = compare(references, [span(0, 4)], tolerance: 100).tally.lenient()
  expect lenient.precision() == 1.0 and lenient.recall() == 0.25 and lenient.f1() == 0.4
}

test "a total isn't the mean of its documents' scores" {
  one_found = compare([span(0, 1)], [span(0, 1)]).tally
  three_missed = compare([span(0, 1), span(1, 2), span(2, 3)], []).tally
  total = total_of([one_found, three_missed])
  expect total.strict().recall() == 0.25
}

test "a score with nothing to divide by is none" {
  nothing = Tally().strict()
  expect nothing.precision() is none and nothing.recall() is none and nothing.f1() is none
  silent = compare([span(0, 1)], []).tally.strict()
  expect silent.precision() is none and silent.recall() == 0.0 and silent.f1() == 0.0
}
