// Whether predictions tend to put an edge too early or too late.

pub type Habit = early | late

// Where the predictions put one of their two edges, compared with the references. A shift that's
// within the tolerance still counts as early or late. `total` adds up the shifts, of which the
// early ones are negative.
pub data Shifts { early: Size = 0, exact: Size = 0, late: Size = 0, total: i128 = 0 }

internal fn Shifts.record(edit self, shift: i128) {
  if shift < 0 { @early += 1 } else if shift > 0 { @late += 1 } else { @exact += 1 }
  @total += shift
}

internal fn Shifts.plus(self, other: Shifts) -> Shifts {
  Shifts {
    early: @early + other.early,
    exact: @exact + other.exact,
    late: @late + other.late,
    total: @total + other.total,
  }
}

// The mean shift, which is negative if it's early, or none if no edge was measured.
pub fn Shifts.mean(self) -> F64? {
  count = @early + @exact + @late
  if count == 0 { none } else { F64(@total) / F64(count) }
}

// The way that the edge errs, if it errs that way more often than chance would explain. This is a
// sign test: the lead has to be over two standard deviations of as many coin tosses. It goes by
// counts, so that one wild edge can't make a habit.
pub fn Shifts.habit(self) -> Habit? {
  lead = i128(@late) - @early
  if lead * lead <= 4 * (@late + @early) { return none }
  if lead > 0 { :late } else { :early }
}

// Whether these count and add up the amounts, leaving out those that are none.
pub spec fn Shifts.are_of(self, amounts: [Int?]) -> Bool {
  @early == amounts.count(each => each is some(amount) and amount < 0)
    and @exact == amounts.count(each => each is some(amount) and amount == 0)
    and @late == amounts.count(each => each is some(amount) and amount > 0)
    and @total == amounts.sum(each => each else 0)
}

// Whether these count and add up what `before` does, and one more shift.
pub spec fn Shifts.is_one_more(self, before: Shifts, shift: Int) -> Bool {
  @early == before.early + Int(shift < 0)
    and @exact == before.exact + Int(shift == 0)
    and @late == before.late + Int(shift > 0)
    and @total == before.total + shift
}
