import stretches { compare }
import ./helpers { span }

test "a pair is judged by its label and its edges" {
  report = compare(
    [span(0, 10), span(20, 30), span(40, 50), span(60, 70)],
    [span(60, 65, "b"), span(40, 51, "b"), span(22, 30), span(1, 9)],
    tolerance: 1,
  )

  expect report.references == [
    :paired(3, :correct),
    :paired(2, :loose_edges),
    :paired(1, :wrong_label),
    :paired(0, :wrong_label_and_edges),
  ]

  expect report.predictions == [
    :paired(3, :wrong_label_and_edges),
    :paired(2, :wrong_label),
    :paired(1, :loose_edges),
    :paired(0, :correct),
  ]
}

test "ranges that overlap nothing are missed or invented" {
  report = compare([span(0, 10)], [span(10, 20)], tolerance: 50)
  expect report.references == [:missed] and report.predictions == [:invented]
  expect compare([span(0, 10)], []).references == [:missed]
  expect compare([], [span(0, 10)]).predictions == [:invented]
}

test "one long prediction is paired with one reference, and merges the rest" {
  report = compare([span(0, 5), span(10, 20), span(25, 30, "b")], [span(0, 30)])
  expect report.references == [:merged(0), :paired(0, :loose_edges), :merged(0)]
}

test "a reference that's cut in three has two extra pieces" {
  report = compare([span(0, 30)], [span(0, 5), span(10, 20), span(25, 30, "b")])
  expect report.predictions == [:split(0), :paired(0, :loose_edges), :split(0)]
}

test "a leftover goes to the neighbor that covers most of it, or else the earlier one" {
  references = [span(0, 10), span(10, 16), span(16, 26)]
  expect compare(references, [span(0, 12), span(12, 26)]).references[1] == :merged(1)
  expect compare(references, [span(13, 26), span(0, 13)]).references[1] == :merged(1)
}

test "a nested reference that wasn't found is missed, and not merged" {
  report = compare([span(0, 15, "org"), span(8, 15, "place")], [span(0, 15, "org")])
  expect report.references == [:paired(0, :correct), :missed]
}

test "a repeated prediction is invented, and not a split" {
  report = compare([span(0, 10)], [span(0, 10), span(0, 10)])
  expect report.predictions == [:paired(0, :correct), :invented]
}

test "grazing the next reference within the tolerance isn't a merge" {
  references = [span(0, 10), span(10, 20)]
  expect compare(references, [span(0, 12)], tolerance: 2).references[1] == :missed
  expect compare(references, [span(0, 13)], tolerance: 2).references[1] == :merged(0)
}

test "swallowing a reference that's shorter than the tolerance is a merge" {
  report = compare([span(0, 10), span(10, 12)], [span(0, 12)], tolerance: 2)
  expect report.references == [:paired(0, :correct), :merged(0)]
}

test "any Int is a position" {
  low = Int.min_value()
  high = Int.max_value()
  report = compare([span(low, high), span(low, 0)], [span(low, high), span(-1, 1)], high)
  expect report.references == [:paired(0, :correct), :paired(1, :correct)]
}
