import stretches { Confusion, Layers, ReferenceCounts, Report, Shifts, compare }
import ./helpers { span }

test "two people who talk at once are both found, with a layer for each" {
  references = [span(1000, 5000, "ann"), span(1100, 5100, "bob")]
  predictions = [span(1020, 5020, "bob"), span(1080, 5080, "ann")]
  expect compare(references, predictions, 250).references
    == [:paired(0, :wrong_label), :paired(1, :wrong_label)]

  report = compare(references, predictions, 250, layers: :per_label)
  expect report.references == [:paired(1, :correct), :paired(0, :correct)]
  expect report.predictions == [:paired(1, :correct), :paired(0, :correct)]
  expect report.tally.confusions().is_empty()
  expect report.tally.row("ann")?.starts == Shifts { late: 1, total: 80 }
  expect report.tally.row("bob")?.starts == Shifts { early: 1, total: -80 }
}

fn one_over_two(layers: Layers) -> Report {
  compare([span(0, 10), span(12, 20, "b")], [span(0, 20)], layers: layers)
}

test "a prediction doesn't merge a reference in another layer" {
  together = one_over_two(:one).tally
  expect together.row("b")?.references == ReferenceCounts { merged: 1 }
  expect together.starts == Shifts {} and together.ends == Shifts {}

  apart = one_over_two(:per_label).tally
  expect apart.row("b")?.references == ReferenceCounts { missed: 1 }
  expect apart.starts == Shifts { exact: 1 } and apart.ends == Shifts { late: 1, total: 10 }
  expect apart.row("a")?.starts == apart.starts and apart.row("a")?.ends == apart.ends
}

test "a prediction isn't split from a reference in another layer" {
  pieces = [span(0, 10), span(12, 20, "b")]
  expect compare([span(0, 20)], pieces).predictions[1] == :split(0)
  expect compare([span(0, 20)], pieces, layers: :per_label).predictions[1] == :invented
}

test "a group is one layer, and the unlisted labels are another" {
  report = compare(
    [span(0, 100, "ann"), span(0, 100, "music"), span(200, 300, "dog")],
    [span(0, 90, "bob"), span(0, 100, "noise"), span(200, 300, "ann")],
    layers: Layers.of_groups([["ann", "bob"]]),
  )

  expect report.references
    == [:paired(0, :wrong_label_and_edges), :paired(1, :wrong_label), :missed]
  expect report.predictions[2] == :invented
  expect report.tally.confusions() == [
    Confusion { reference: "ann", prediction: "bob", count: 1 },
    Confusion { reference: "music", prediction: "noise", count: 1 },
  ]
}

test "an empty group, a repeat within a group and an unused label are allowed" {
  expect one_over_two(Layers.of_groups([["a", "a"], [], ["z"]])) == one_over_two(:per_label)
}

test "with no groups there's one layer" {
  expect one_over_two(Layers.of_groups([])) == one_over_two(:one)
}
