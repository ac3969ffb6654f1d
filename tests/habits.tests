import stretches { Region, Shifts, Span, Tally, compare }
import ./helpers { span, times, total_of }

test "a habit shows over several documents, even within the tolerance" {
  one = compare([span(10, 20)], [span(9, 22)], tolerance: 2).tally
  expect one.starts.habit() is none and one.ends.habit() is none
  total = times(5, one)
  expect total.starts.habit() == :early and total.starts.mean() == -1.0
  expect total.ends.habit() == :late and total.ends.mean() == 2.0
}

test "each edge is counted as early, exact or late" {
  report =
    compare([span(10, 20), span(30, 40), span(50, 60)], [span(7, 20), span(31, 40), span(50, 58)])
  expect report.tally.starts == Shifts { early: 1, exact: 1, late: 1, total: -2 }
  expect report.tally.ends == Shifts { early: 1, exact: 2, late: 0, total: -2 }
}

test "a range in two pieces, two ranges in one and a wrong label say nothing about edges" {
  report = compare(
    [span(0, 10), span(20, 26), span(27, 30), span(40, 50)],
    [span(41, 51, "b"), span(20, 30), span(7, 10), span(0, 6)],
  )

  expect report.tally.counts.loose_edges == 2
  expect report.tally.starts == Shifts {} and report.tally.ends == Shifts {}
}

test "a late end counts even though it grazes a reference that wasn't found" {
  references = [span(0, 100, "speech"), span(100, 200, "music")]
  total = total_of([
    times(95, compare(references, [span(0, 101, "speech")]).tally),
    times(5, compare(references, [span(0, 99, "speech")]).tally),
  ])

  expect total.ends.habit() == :late and total.ends.mean() == 0.9
  expect total.ends == Shifts { early: 5, late: 95, total: 90 }
  expect total.starts == Shifts { exact: 100 }
  expect total.row("speech")?.starts == total.starts and total.row("speech")?.ends == total.ends
  expect total.counts.merged == 95 and total.counts.missed == 5
}

test "an early end counts even though the next prediction grazes the reference" {
  references = [span(0, 100, "speech")]
  total = total_of([
    times(95, compare(references, [span(0, 99, "speech"), span(99, 200, "music")]).tally),
    times(5, compare(references, [span(0, 101, "speech"), span(101, 200, "music")]).tally),
  ])

  expect total.ends.habit() == :early and total.ends.mean() == -0.9
  expect total.ends == Shifts { early: 95, late: 5, total: -90 }
  expect total.counts.split == 95 and total.counts.invented == 5
}

fn expect_nothing_measured(tally: Tally) {
  for edge in [tally.starts, tally.ends] {
    expect edge == Shifts {} and edge.mean() is none and edge.habit() is none
  }
}

test "a tie between two predictions doesn't make a habit" {
  predictions =
    each([span(9, 19), span(11, 21)], [span(9, 21), span(11, 19)], [span(9, 21), span(11, 19, "b")])

  total = times(5, compare([span(10, 20)], predictions, tolerance: 1).tally)
  expect total.counts.correct == 5 and total.counts.invented == 5
  expect_nothing_measured(total)
}

// Ranges of ten units, end to end.
fn frames(count: Size, from: Int) -> List<Span> {
  List.filled_by(count, i => span(from + 10 * i, from + 10 * i + 10))
}

test "nor do predictions that evenly straddle the references" {
  expect_nothing_measured(compare(frames(1000, 0), frames(1001, -5)).tally)
  expect_nothing_measured(compare(frames(2, 0), frames(2, 5)).tally)
}

test "an uneven straddle is measured" {
  tally = compare(frames(1000, 0), frames(1000, 4)).tally
  for edge in [tally.starts, tally.ends] {
    expect edge == Shifts { late: 1000, total: 4000 }
    expect edge.mean() == 4.0 and edge.habit() == :late
  }
}

test "so is an even one, if the labels say which range was meant" {
  tally = compare([span(0, 10), span(10, 20, "b")], [span(5, 15), span(15, 25, "b")]).tally
  expect tally.starts == Shifts { late: 2, total: 10 } and tally.ends == tally.starts
}

fn expect_one_late_end(tally: Tally, shift: Int) {
  expect tally.starts == Shifts { exact: 1 } and tally.ends == Shifts { late: 1, total: shift }
  expect tally.row("a")?.starts == tally.starts and tally.row("a")?.ends == tally.ends
}

test "a leftover is a rival once half of it is overlapped" {
  under_half = compare([span(0, 100), span(100, 110)], [span(0, 104)]).tally
  half = compare([span(0, 100), span(100, 110)], [span(0, 105)]).tally
  nearly_half = compare([span(0, 100), span(100, 111)], [span(0, 105)]).tally
  expect_one_late_end(under_half, 4)
  expect_nothing_measured(half)
  expect_one_late_end(nearly_half, 5)
  expect [under_half, half, nearly_half].all(tally => tally.counts.merged == 1)

  expect_nothing_measured(compare([span(0, 100)], [span(0, 80), span(85, 100)]).tally)
}

test "a rival's length leaves out what's ignored" {
  ignore = [Region { start: 110, end: 200 }]
  expect_nothing_measured(compare([span(0, 100), span(100, 200)], [span(0, 105)], 0, ignore).tally)
}

test "an ignored range is never a rival" {
  ignore = [Region { start: 40, end: 50 }]
  report = compare([span(0, 100)], [span(0, 101), span(39, 50), span(42, 48)], 1, ignore)
  expect report.predictions == [:paired(0, :correct), :ignored, :ignored]
  expect_one_late_end(report.tally, 1)
}

test "a nested leftover is a rival, unless it's in another layer" {
  references = [span(0, 100), span(20, 40, "b")]
  together = compare(references, [span(0, 101)])
  expect together.references[1] == :missed
  expect_nothing_measured(together.tally)
  expect_one_late_end(compare(references, [span(0, 101)], layers: :per_label).tally, 1)
}

test "rivals are judged exactly at both ends of the Ints" {
  (lowest, highest) = (Int.min_value(), Int.max_value())
  expect_one_late_end(compare([span(lowest, 0), span(0, highest)], [span(lowest, 1)]).tally, 1)
  halves = [span(lowest, 1), span(1, highest)]
  expect_nothing_measured(compare([span(lowest, highest)], halves).tally)
}
