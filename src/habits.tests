fn habit_of(early: Size, late: Size) -> Habit? { Shifts { early, late }.habit() }

test habit_of {
  0, 0   => none
  4, 0   => none
  5, 0   => :early
  0, 5   => :late
  1, 6   => none
  1, 7   => :late
  60, 40 => none
  61, 39 => :early
}

test "exact edges neither hide a habit nor make one" {
  expect Shifts { early: 5, exact: 1000 }.habit() == :early
  expect Shifts { late: 4, exact: 1000 }.habit() is none
}

expect Shifts {}.mean() is none
expect Shifts { early: 1, exact: 2, late: 1, total: -6 }.mean() == -1.5
