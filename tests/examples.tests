// Worked examples in which several rules meet.
import stretches { Confusion, Counts, Layers, Region, Shifts, compare }
import ./helpers { all_three, figures, span, times, total_of }

test "labels that differ in case are confused in one layer, and never meet in two" {
  (references, predictions) = ([span(0, 10, "Person")], [span(0, 10, "person")])
  together = compare(references, predictions)
  expect together.references == [:paired(0, :wrong_label)]
  expect together.tally.confusions()
    == [Confusion { reference: "Person", prediction: "person", count: 1 }]

  apart = compare(references, predictions, layers: :per_label)
  expect apart.references == [:missed] and apart.predictions == [:invented]
  expect apart.tally.confusions().is_empty()

  for tally in [together.tally, apart.tally] {
    expect tally.rows().map(row => row.label) == ["Person", "person"]
    expect tally.starts == Shifts {} and tally.ends == Shifts {}
  }
}

test "adding a copy of a tally can show a habit, but changes no mean and no score" {
  references = [span(0, 10), span(20, 30), span(40, 50)]
  once = compare(references, [span(-1, 10), span(19, 30), span(39, 50)], tolerance: 1).tally
  expect once.counts == Counts { correct: 3 }
  expect once.starts == Shifts { early: 3, total: -3 } and once.starts.habit() is none

  // Unlike `total_of`, this adds to a tally that `compare` made.
  var twice = copy once
  twice.add(once)
  expect twice.counts == Counts { correct: 6 }
  expect twice.starts == Shifts { early: 6, total: -6 } and twice.starts.habit() == :early

  for tally in [once, twice] {
    expect tally.starts.mean() == -1.0
    expect figures(tally.strict()) == [1.0, 1.0, 1.0] and tally.lenient() == tally.strict()
    expect tally.strict_macro() == all_three(1.0) and tally.lenient_macro() == all_three(1.0)
  }
}

test "a total keeps each pair as it was judged at its own tolerance" {
  total = total_of([2, 0].map(tolerance => compare([span(0, 10)], [span(0, 12)], tolerance).tally))
  expect total.counts == Counts { correct: 1, loose_edges: 1 }
  expect total.strict().f1() == 0.5 and total.lenient().f1() == 1.0
  expect total.ends == Shifts { late: 2, total: 4 } and total.ends.mean() == 2.0
}

test "one wild edge can turn the mean shift, but not the habit" {
  usual = compare([span(100, 200)], [span(101, 200)]).tally
  wild = compare([span(100, 200)], [span(13, 200)]).tally
  starts = total_of([times(7, usual), wild]).starts
  expect starts == Shifts { early: 1, late: 7, total: -80 }
  expect starts.habit() == :late and starts.mean() == -10.0
}

test "a region inside a pair is left out of its shifts and its share" {
  (least_share, hits) = each((41, 1), (42, 0))
  ignore = [Region { start: -5, end: 5 }]
  report = compare([span(-10, 10)], [span(-12, 3)], ignore: ignore, least_share: least_share)
  expect report.references == [:paired(0, :loose_edges)]

  tally = report.tally
  expect tally.starts == Shifts { early: 1, total: -2 }
  expect tally.ends == Shifts { early: 1, total: -5 }
  expect tally.lenient().hits == hits
  expect tally.below_share == 1 - hits and tally.row("a")?.below_share == tally.below_share
}

test "the paired piece of a split can be a lenient hit, but is never measured" {
  (least_share, hits) = each((80, 1), (81, 0))
  report = compare([span(0, 100)], [span(0, 80), span(85, 100)], least_share: least_share)
  expect report.predictions == [:paired(0, :loose_edges), :split(0)]
  expect report.tally.lenient().hits == hits
  expect report.tally.starts == Shifts {} and report.tally.ends == Shifts {}
}

test "all the options work together" {
  report = compare(
    [span(0, 100, "ann"), span(100, 200, "bob"), span(0, 200, "music")],
    [span(0, 200, "ann"), span(2, 120, "music"), span(150, 181, "dog")],
    tolerance: 1,
    ignore: [Region { start: 150, end: 180 }],
    layers: Layers.of_groups([["ann", "bob"]]),
    least_share: 60,
  )

  expect report.references == [:paired(0, :loose_edges), :merged(0), :paired(1, :loose_edges)]
  expect report.predictions == [:paired(0, :loose_edges), :paired(2, :loose_edges), :ignored]

  tally = report.tally
  expect tally.row("dog") is none
  expect tally.below_share == 1 and tally.row("ann")?.below_share == 1
  expect figures(tally.lenient()) == [0.5, 1.0 / 3.0, 0.4]
  expect tally.lenient_macro() == all_three(1.0 / 3.0)
  expect tally.starts == Shifts { late: 1, total: 2 }
  expect tally.ends == Shifts { early: 1, total: -50 }
  expect tally.row("music")?.starts == tally.starts and tally.row("music")?.ends == tally.ends
}
