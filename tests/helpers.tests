import stretches { Shifts, Span }

pub fn span(start: Int, end: Int, label: Str = "a") -> Span { Span { start, end, label } }

pub fn shifts_of(amounts: [Int]) -> Shifts {
  Shifts {
    early: amounts.count(amount => amount < 0),
    exact: amounts.count(amount => amount == 0),
    late: amounts.count(amount => amount > 0),
    total: amounts.sum(),
  }
}
