import stretches { MacroAverage, Score, Shifts, Span, Tally }

pub fn span(start: Int, end: Int, label: Str = "a") -> Span { Span { start, end, label } }

pub fn shifts_of(amounts: [Int]) -> Shifts {
  Shifts {
    early: amounts.count(amount => amount < 0),
    exact: amounts.count(amount => amount == 0),
    late: amounts.count(amount => amount > 0),
    total: amounts.sum(),
  }
}

pub fn figures(score: Score) -> List<F64?> { [score.precision(), score.recall(), score.f1()] }

pub fn all_three(figure: F64) -> MacroAverage {
  MacroAverage { precision: figure, recall: figure, f1: figure }
}

pub fn total_of(tallies: [Tally]) -> Tally {
  var total = Tally()
  for tally in tallies { total.add(tally) }
  total
}

pub fn times(count: Size, tally: Tally) -> Tally { total_of(List.filled(count, tally)) }
