import stretches { Layers, MacroAverage, Region, Score, Shifts, Span, Tally, compare }
import ./helpers { figures, span, total_of }
import ./samples { two_labels }

// The lenient hits of one prediction for one reference.
fn hits(reference: Span, prediction: Span, least_share: Int, ignore: [Region] = []) -> Int {
  compare([reference], [prediction], 0, ignore, :one, least_share).tally.lenient().hits
}

fn touch(least_share: Int) -> Tally {
  compare([span(0, 1000)], [span(999, 5000)], least_share: least_share).tally
}

test "a touch earns lenient credit only without a least share" {
  expect compare([span(0, 1000)], [span(999, 5000)]).tally == touch(0)
  expect figures(touch(0).lenient()) == [1.0, 1.0, 1.0]
  expect figures(touch(1).lenient()) == [0.0, 0.0, 0.0]
  expect touch(1).lenient() == Score { hits: 0, references: 1, predictions: 1 }

  tally = touch(each(0, 1))
  expect tally.counts.loose_edges == 1
  expect tally.starts == Shifts { late: 1, total: 999 }
  expect tally.ends == Shifts { late: 1, total: 4000 }
}

test "a share is compared exactly" {
  expect hits(span(0, 100), span(25, 125), 60) == 1 and hits(span(0, 100), span(25, 125), 61) == 0
  expect hits(span(0, 3), span(0, 2), 66) == 1 and hits(span(0, 3), span(0, 2), 67) == 0
}

test "the least share applies to the tally, each label and the macro average, in any layers" {
  counts = two_labels(:one, 50).counts
  expect counts.correct == 1 and counts.loose_edges == 2 and counts.wrong_label == 1

  layers = each(Layers.one, Layers.per_label)
  tally = two_labels(layers, 50)
  expect figures(tally.strict()) == [0.25, 0.25, 0.25]
  expect figures(tally.lenient()) == [0.5, 0.5, 0.5]
  expect figures(two_labels(layers, 0).lenient()) == [0.75, 0.75, 0.75]
  expect tally.rows().map(row => figures(row.lenient())) == [[2.0 / 3.0, 1.0, 0.8], [0.0, 0.0, 0.0]]
  expect tally.lenient_macro() == MacroAverage { precision: 1.0 / 3.0, recall: 0.5, f1: 0.4 }
}

test "a share leaves out what's ignored" {
  ignore = [Region { start: 20, end: 80 }]
  prediction = each(span(0, 20), span(10, 90))
  expect hits(span(0, 100), prediction, 50, ignore) == 1
  expect hits(span(0, 100), prediction, 51, ignore) == 0
}

test "only a pair's own two ranges count toward its share" {
  split = compare([span(0, 100)], [span(0, 45), span(60, 100)], least_share: 50)
  expect split.predictions == [:paired(0, :loose_edges), :split(0)]
  expect split.tally.lenient().hits == 0

  merged = compare([span(0, 10), span(12, 20)], [span(0, 20)], least_share: 50)
  expect merged.references == [:paired(0, :loose_edges), :merged(0)]
  expect merged.tally.lenient().hits == 1
}

test "adding tallies sums the hits that each earned under its own least share" {
  (first, second) = each((0, 1), (1, 0))
  total = total_of([touch(first), touch(second)])
  expected = Score { hits: 1, references: 2, predictions: 2 }
  expect total.counts.loose_edges == 2 and total.lenient() == expected
  expect total.row("a") is some(row)
    and row.references.loose_edges == 2
    and row.predictions.loose_edges == 2
    and row.lenient() == expected
}

test "a least share of 100 is accepted" {
  report = compare([span(0, 10), span(20, 1020)], [span(0, 10), span(20, 1019)], least_share: 100)
  expect report.tally.lenient().hits == 1
}

test "a share is exact over all of the Ints" {
  everything = span(Int.min_value(), Int.max_value())
  expect hits(everything, span(Int.min_value(), 0), 50) == 1
  expect hits(everything, span(0, Int.max_value()), 50) == 0
  expect hits(everything, span(Int.min_value() + 1, Int.max_value()), 99) == 1
  expect hits(everything, span(Int.min_value() + 1, Int.max_value()), 100) == 0
}

test "a correct pair keeps its lenient credit at any share, so lenient isn't below strict" {
  tally = compare([span(0, 4)], [span(2, 6)], tolerance: 2, least_share: each(50, 100)).tally
  expect tally.strict().hits == 1 and tally.lenient() == tally.strict()
  expect tally.row("a")?.lenient() == tally.strict()
  expect tally.lenient_macro() == tally.strict_macro()
}
