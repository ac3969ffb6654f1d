import stretches { Counts, Region, Score, Tally, compare, summary }
import ./helpers { span, times, total_of }

// Each category has a different count, so that none can stand in for another.
const mixed_counts = Counts {
  correct: 1,
  loose_edges: 5,
  wrong_label: 3,
  wrong_label_and_edges: 4,
  merged: 2,
  missed: 6,
  ignored_references: 7,
  split: 8,
  invented: 9,
  ignored_predictions: 10,
}

fn mixed_tally() -> Tally {
  middle = [Region { start: 0, end: 9 }]
  pieces = List.filled_by(9, i => span(i, i + 1))
  documents = [
    (1, compare([span(0, 9)], [span(0, 9)])),
    (3, compare([span(0, 9)], [span(0, 8)])),
    (3, compare([span(0, 9)], [span(0, 9, "b")])),
    (4, compare([span(0, 9)], [span(0, 8, "b")])),
    (1, compare(pieces[..3], [span(0, 9)])),
    (6, compare([span(0, 9)], [])),
    (7, compare([span(0, 9)], [], ignore: middle)),
    (1, compare([span(0, 9)], pieces)),
    (9, compare([], [span(0, 9)])),
    (10, compare([], [span(0, 9)], ignore: middle)),
  ]

  total_of(documents.map(((count, report)) => times(count, report.tally)))
}

test "every category is counted and summed" { expect mixed_tally().counts == mixed_counts }

test "the summary has each count in its own row and column" {
  expect summary(mixed_tally()).lines()[4..14] == [
    "Category               References  Predictions",
    "correct                         1            1",
    "loose edges                     5            5",
    "wrong label                     3            3",
    "wrong label and edges           4            4",
    "merged                          2",
    "missed                          6",
    "split                                        8",
    "invented                                     9",
    "ignored                         7           10",
  ]
}

test "lenient scoring forgives edges but not labels, and neither counts what's ignored" {
  expect mixed_tally().strict() == Score { hits: 1, references: 21, predictions: 30 }
  expect mixed_tally().lenient() == Score { hits: 6, references: 21, predictions: 30 }
}

test "one prediction over four references earns credit for one" {
  references = [span(0, 1), span(1, 2), span(2, 3), span(3, 4)]
  lenient = compare(references, [span(0, 4)], tolerance: 100).tally.lenient()
  expect lenient.precision() == 1.0 and lenient.recall() == 0.25 and lenient.f1() == 0.4
}

test "a total isn't the mean of its documents' scores" {
  one_found = compare([span(0, 1)], [span(0, 1)]).tally
  three_missed = compare([span(0, 1), span(1, 2), span(2, 3)], []).tally
  total = total_of([one_found, three_missed])
  expect total.strict().recall() == 0.25
}

test "a score with nothing to divide by is none" {
  nothing = Tally().strict()
  expect nothing.precision() is none and nothing.recall() is none and nothing.f1() is none
  silent = compare([span(0, 1)], []).tally.strict()
  expect silent.precision() is none and silent.recall() == 0.0 and silent.f1() == 0.0
}
