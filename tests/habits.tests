import stretches { Shifts, Tally, compare }
import ./helpers { span }

test "a habit shows over several documents, even within the tolerance" {
  one = compare([span(10, 20)], [span(9, 22)], tolerance: 2).tally
  expect one.starts.habit() is none and one.ends.habit() is none
  var total = Tally()
  for _ in 0..5 { total.add(one) }
  expect total.starts.habit() == :early and total.starts.mean() == -1.0
  expect total.ends.habit() == :late and total.ends.mean() == 2.0
}

test "each edge is counted as early, exact or late" {
  report =
    compare([span(10, 20), span(30, 40), span(50, 60)], [span(7, 20), span(31, 40), span(50, 58)])
  expect report.tally.starts == Shifts { early: 1, exact: 1, late: 1, total: -2 }
  expect report.tally.ends == Shifts { early: 1, exact: 2, late: 0, total: -2 }
}

test "splits, merges and wrong labels say nothing about edges" {
  report = compare(
    [span(0, 10), span(20, 26), span(27, 30), span(40, 50)],
    [span(41, 51, "b"), span(20, 30), span(7, 10), span(0, 6)],
  )

  expect report.tally.counts.loose_edges == 2
  expect report.tally.starts == Shifts {} and report.tally.ends == Shifts {}
}
