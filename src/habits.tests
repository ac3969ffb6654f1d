fn habit_of(early: Size, late: Size) -> Habit? { Shifts { early, late }.habit() }

test habit_of {
  0, 0   => none
  4, 0   => none
  5, 0   => :early
  0, 5   => :late
  1, 6   => none
  1, 7   => :late
  60, 40 => none
  61, 39 => :early
}

expect Shifts {}.mean() is none
expect Shifts { early: 1, exact: 2, late: 1, total: -6 }.mean() == -1.5
