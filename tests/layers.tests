import stretches { Layers, ReferenceCounts, Report, Shifts, compare }
import ./helpers { span }

test "two people who talk at once are both found, with a layer for each" {
  references = [span(1000, 5000, "ann"), span(1100, 5100, "bob")]
  predictions = [span(1020, 5020, "bob"), span(1080, 5080, "ann")]
  expect compare(references, predictions, 250).references
    == [:paired(0, :wrong_label), :paired(1, :wrong_label)]

  report = compare(references, predictions, 250, layers: :per_label)
  expect report.references == [:paired(1, :correct), :paired(0, :correct)]
  expect report.predictions == [:paired(1, :correct), :paired(0, :correct)]
  expect report.tally.confusions().is_empty()
  expect report.tally.row("ann")?.starts == Shifts { late: 1, total: 80 }
  expect report.tally.row("bob")?.starts == Shifts { early: 1, total: -80 }
}

fn one_over_two(layers: Layers) -> Report {
  compare([span(0, 10), span(12, 20, "b")], [span(0, 20)], layers: layers)
}

test "a prediction doesn't merge a reference in another layer" {
  together = one_over_two(:one).tally
  expect together.row("b")?.references == ReferenceCounts { merged: 1 }
  expect together.starts == Shifts {} and together.ends == Shifts {}

  apart = one_over_two(:per_label).tally
  expect apart.row("b")?.references == ReferenceCounts { missed: 1 }
  expect apart.starts == Shifts { exact: 1 } and apart.ends == Shifts { late: 1, total: 10 }
  expect apart.row("a")?.starts == apart.starts and apart.row("a")?.ends == apart.ends
}

test "a prediction isn't split from a reference in another layer" {
  pieces = [span(0, 10), span(12, 20, "b")]
  expect compare([span(0, 20)], pieces).predictions[1] == :split(0)
  expect compare([span(0, 20)], pieces, layers: :per_label).predictions[1] == :invented
}
