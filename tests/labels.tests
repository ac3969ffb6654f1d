import random
import stretches {
  LabelRow, Layers, MacroAverage, PredictionCounts, ReferenceCounts, Region, Shifts, Tally, compare,
}
import ./helpers { all_three, figures, span, total_of }
import ./samples { four_labels, two_documents }

fn row_of(tally: Tally, label: Str) -> LabelRow { tally.row(label) else panic("it has a row") }

test "a range counts under its own label" {
  expect four_labels().rows() == [
    LabelRow { label: "date", predictions: PredictionCounts { invented: 1 } },
    LabelRow {
      label: "org",
      references: ReferenceCounts { missed: 1 },
      predictions: PredictionCounts { wrong_label: 1 },
    },
    LabelRow {
      label: "person",
      references: ReferenceCounts { correct: 1, loose_edges: 1 },
      predictions: PredictionCounts { correct: 1, loose_edges: 1 },
      starts: Shifts { early: 1, exact: 1, total: -2 },
      ends: Shifts { exact: 2 },
    },
    LabelRow { label: "place", references: ReferenceCounts { wrong_label: 1 } },
  ]
}

test "each label has its own scores" {
  tally = four_labels()
  expect figures(row_of(tally, "date").strict()) == [0.0, none, 0.0]
  expect figures(row_of(tally, "place").strict()) == [none, 0.0, 0.0]
  expect figures(row_of(tally, "person").strict()) == [0.5, 0.5, 0.5]
  expect figures(row_of(tally, "person").lenient()) == [1.0, 1.0, 1.0]
  expect row_of(tally, "person").starts.mean() == -1.0
  expect tally.row("Person") is none
}

test "rows are in the order of their labels' bytes" {
  references = ["é", "b", "a9", "", "a10", "Z"].map(label => span(0, 1, label))
  expect compare(references, []).tally.rows().map(row => row.label)
    == ["", "Z", "a10", "a9", "b", "é"]
}

test "labels can have opposite habits, which the total hides" {
  references = List.filled_by(10, i => span(20 * i, 20 * i + 10, if i < 5 { "a" } else { "b" }))
  predictions = references.map(each => {
    span(each.start + if each.label == "a" { -1 } else { 1 }, each.end, each.label)
  })

  tally = compare(references, predictions).tally
  expect tally.starts.habit() is none
  expect row_of(tally, "a").starts.habit() == :early and row_of(tally, "b").starts.habit() == :late
}

test "adding tallies sums the rows, label by label" {
  total = two_documents(is_swapped: each(false, true))
  expect figures(row_of(total, "a").strict()) == [1.0, 0.25, 0.4]
  expect figures(row_of(total, "b").strict()) == [0.5, 1.0, 2.0 / 3.0]
}

test "a label whose ranges are all ignored has no row" {
  references = [span(0, 10), span(50, 60, "b")]
  predictions = [span(0, 10), span(52, 58, "c")]
  ignore = [Region { start: 50, end: 60 }]
  layers = each(Layers.one, Layers.per_label)
  tally = compare(references, predictions, 0, ignore, layers).tally
  expect tally.rows().map(row => row.label) == ["a"]
  expect tally.strict_macro() == all_three(1.0) and tally.lenient_macro() == all_three(1.0)

  only_ignored = compare(references[1..], predictions[1..], 0, ignore, layers).tally
  expect only_ignored.rows().is_empty()
  expect only_ignored.strict_macro() is none and only_ignored.lenient_macro() is none
}

test "a nearly ignored range gives its label a row only if it's paired" {
  references = [span(49, 60, "b")]
  ignore = [Region { start: 50, end: 60 }]
  expect compare(references, [], 1, ignore).tally.row("b") is none
  expect compare(references, [span(40, 50)], 1, ignore).tally.row("b") is not none
}

test "in the macro average, a figure with nothing to divide by counts as zero" {
  expect four_labels().strict_macro() == all_three(0.125)
  expect four_labels().lenient_macro() == all_three(0.25)
}

test "the macro average of several documents comes from their summed rows" {
  total = two_documents(is_swapped: each(false, true))
  expected = MacroAverage { precision: 0.75, recall: 0.625, f1: (0.4 + 2.0 / 3.0) / 2.0 }
  expect total.strict_macro() == expected and total.lenient_macro() == expected
}

// With many labels and uneven shares, another order of adding would round differently.
test "the order of the documents doesn't change the macro average's last digit" (seed: u64) {
  var rng = random.new(seed)
  var tallies = List.filled_by(100, _ => {
    label = "{rng.below(12)}"
    compare(
      [span(0, 10, label)],
      [span(0, 9 + rng.below(2), label), span(20, 30, "{rng.below(12)}")],
    ).tally
  })

  before = total_of(tallies)
  rng.shuffle(edit tallies)
  after = total_of(tallies)
  expect after.strict_macro() == before.strict_macro()
  expect after.lenient_macro() == before.lenient_macro()
}
