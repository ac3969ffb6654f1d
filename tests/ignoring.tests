import stretches { Region, compare }
import ./helpers { span }

const middle = [Region { start: 10, end: 20 }]

test "ranges inside an ignored region aren't paired, even if they agree" {
  report = compare([span(10, 20), span(12, 14)], [span(10, 20)], ignore: middle)
  expect report.references == [:ignored, :ignored] and report.predictions == [:ignored]
}

test "regions that touch or overlap act as one" {
  ignore = [Region { start: 5, end: 9 }, Region { start: 0, end: 5 }, Region { start: 7, end: 12 }]
  expect compare([], [span(1, 12)], ignore: ignore).predictions == [:ignored]
}

test "only the part of a range that's outside the regions is judged" {
  expect compare([span(0, 10)], [span(0, 18)], ignore: middle).references == [:paired(0, :correct)]
  expect compare([span(0, 10)], [span(0, 21)], 1, middle).references == [:paired(0, :correct)]
  expect compare([span(0, 10)], [span(0, 22)], 1, middle).references == [:paired(0, :loose_edges)]
}

test "overlap inside an ignored region doesn't choose the pair" {
  report = compare([span(0, 22)], [span(0, 5), span(9, 22)], ignore: middle)
  expect report.predictions == [:paired(0, :loose_edges), :split(0)]
}

test "a leftover is excused if it sticks out by no more than the tolerance" {
  ranges = [span(9, 21), span(8, 20), span(10, 22), span(9, 10)]
  expect compare([], ranges, 1, middle).predictions == [:ignored, :invented, :invented, :invented]
  expect compare(ranges, [], 1, middle).references == [:ignored, :missed, :missed, :missed]
}

test "running on into another ignored region doesn't cost a leftover its excuse" {
  ignore = [Region { start: 10, end: 20 }, Region { start: 21, end: 30 }]
  ranges = [span(10, 21), span(10, 22), span(15, 25), span(9, 30), span(9, 31)]
  expect compare([], ranges, 1, ignore).predictions
    == [:ignored, :ignored, :ignored, :ignored, :invented]
  expect compare(ranges, [], 1, ignore).references
    == [:ignored, :ignored, :ignored, :ignored, :missed]
}

test "order doesn't choose between candidates that differ only in what's ignored" {
  (long, short) = (span(9, 15), span(9, 10))
  expect compare([short], [long, short], 1, middle).predictions == [:ignored, :paired(0, :correct)]
  expect compare([short], [short, long], 1, middle).predictions == [:paired(0, :correct), :ignored]
}

test "of two such candidates, the one that can be excused is left over, even if it starts first" {
  (long, short) = (span(15, 21), span(20, 21))
  expect compare([short], [long, short], 1, middle).predictions == [:ignored, :paired(0, :correct)]
  expect compare([long, short], [short], 1, middle).references == [:ignored, :paired(0, :correct)]
}

test "the one that can be excused is still left over when other ranges are near" {
  (outer, long, short) = (span(0, 10, "b"), span(9, 15), span(9, 10))
  expect compare([outer, short, long], [outer, short], 1, middle).references
    == [:paired(0, :correct), :paired(1, :correct), :ignored]
  expect compare([outer, short], [outer, short, long], 1, middle).predictions
    == [:paired(0, :correct), :paired(1, :correct), :ignored]
}

test "of two references that are alike once a region is cut out, the same one is always paired" {
  (short, long) = (span(0, 12), span(0, 14))
  found = [span(0, 10)]
  expect compare([short, long], found, 0, middle).references == [:paired(0, :correct), :missed]
  expect compare([long, short], found, 0, middle).references == [:missed, :paired(0, :correct)]
}

test "an empty region ignores nothing" {
  empty = Region { start: 5, end: 5 }
  expect compare([], [span(4, 6)], 1, [empty]).predictions == [:invented]
}
