// The results that README.md warns of.
import stretches { Confusion, Region, Shifts, Span, compare }
import ./helpers { span, times, total_of }

test "a long prediction can take a good one's hit" {
  expect compare([span(0, 100)], [span(0, 99)], least_share: 50).tally.lenient().hits == 1
  report = compare([span(0, 100)], [span(0, 99), span(0, 1000)], least_share: 50)
  expect report.predictions[0] == :invented and report.tally.lenient().hits == 0
}

test "overlap even outranks a correct pair" {
  report = compare([span(0, 10)], [span(0, 9), span(0, 1000, "b")], tolerance: 1)
  expect report.predictions == [:invented, :paired(0, :wrong_label_and_edges)]
}

test "a delay within the tolerance can confuse the labels of short ranges" {
  references = [span(0, 100), span(100, 120, "b"), span(120, 140, "c"), span(140, 240, "d")]
  delayed = references.map(each => span(each.start + 15, each.end + 15, each.label))
  expect compare(references, delayed, tolerance: 20).tally.confusions()
    == [Confusion { reference: "c", prediction: "b", count: 1 }]
}

test "a graze that's longer than the tolerance is a merge or a split" {
  expect compare([span(0, 100), span(100, 1000)], [span(0, 101)]).references[1] == :merged(0)
  expect compare([span(0, 101)], [span(0, 100), span(100, 1000)]).predictions[1] == :split(0)
}

test "a tie between wrong labels blames the same one in either order" {
  predictions: List<Span> = [span(0, 10, "ann"), span(0, 10, "bob")]
  orders = [predictions, predictions.reversed()]
  total = total_of(orders.map(order => compare([span(0, 10, "cat")], order).tally))
  expect total.confusions() is [only] and only.count == 2
}

test "an edge is exact if only ignored positions lie between it and the reference's" {
  ignore = [Region { start: 10, end: 1000 }]
  expect compare([span(0, 10)], [span(0, 1000)], 0, ignore).tally.ends == Shifts { exact: 1 }
}

test "a repeat that grazes a reference that wasn't found is measured against it" {
  report = compare([span(0, 100), span(100, 200)], [span(-1, 99), span(1, 101)], tolerance: 1)
  expect report.references == [:paired(0, :correct), :paired(1, :loose_edges)]
  expect report.tally.starts == Shifts { early: 1, total: -99 }
  expect report.tally.ends == report.tally.starts
}

test "so a late program that both repeats and misses can get an early mean, or an early habit" {
  references = [span(0, 100), span(100, 200)]
  both_found = compare(references, [span(1, 101), span(101, 201)], tolerance: 1).tally
  one_repeated = compare(references, [span(0, 100), span(2, 102)], tolerance: 1).tally

  seldom = total_of([times(9, both_found), one_repeated])
  expect seldom.starts.habit() == :late and seldom.starts.mean() == -4.0
  expect times(5, one_repeated).starts.habit() == :early
}
