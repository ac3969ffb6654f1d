type Small = Int where 0 <= it < 16

fn ignoring(ranges: [(Small, Small)]) -> Ignored {
  Ignored(ranges.map(((start, length)) => Region { start, end: start + length / 3 }))
}

fn is_ignored(ranges: [(Small, Small)], at: Int) -> Bool {
  ranges.any(((start, length)) => start <= at < start + length / 3)
}

fn count_kept(ranges: [(Small, Small)], from: Int, to: Int) -> Int {
  List.filled_by(to - from, i => from + i).count(unit => not is_ignored(ranges, unit))
}

test "a position moves back by the ignored units before it" (ranges: [(Small, Small)]) {
  ignored = ignoring(ranges)
  var kept = 0
  for at in 0..24 {
    expect ignored.closed_up(at) == kept
    if not is_ignored(ranges, at) { kept += 1 }
  }
}

test "a range is nearly covered if an ignored unit has few kept ones on each side of it" (
  ranges: [(Small, Small)],
  start: Small,
  length: Small,
) {
  end = start + length + 1
  for tolerance in 0..4 {
    var is_covered = false
    for unit in start..end {
      furthest = max(count_kept(ranges, start, unit), count_kept(ranges, unit, end))
      if is_ignored(ranges, unit) and furthest <= tolerance { is_covered = true }
    }

    expect ignoring(ranges).nearly_covers(start, end, tolerance) == is_covered
  }
}

test "every position can be ignored" {
  (low, high) = (Int.min_value(), Int.max_value())
  ignored = Ignored([Region { start: 0, end: high }, Region { start: low, end: 0 }])
  expect ignored.closed_up(low) == low and ignored.closed_up(high) == low
  expect ignored.nearly_covers(low, high, 0) and ignored.nearly_covers(high - 1, high, high)
}
