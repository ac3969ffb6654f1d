// Why rounding can't put a lenient average below a strict one.
part of macro_average

spec fn sum_in_order(figures: [F64]) -> F64 {
  last = figures.last() else return 0.0
  sum_in_order(figures[..figures.size - 1]) + last
}

// No share of Ints is larger. The bound only has to show that the sums stay finite.
const largest_figure = 1e20

spec fn are_each_at_most(low: [F64], high: [F64]) -> Bool {
  low.size == high.size <= 1 << 48
    and every i, figure in low { 0.0 <= figure <= high[i] <= largest_figure }
}

proof fn adding_keeps_order(low_sum: F64, high_sum: F64, low: F64, high: F64, count: Int) {
  require 0 <= count < 1 << 48, 0.0 <= low <= high <= largest_figure
  require 0.0 <= low_sum <= high_sum <= F64(count) * (2.0 * largest_figure)
  claim 0.0 <= low_sum + low <= high_sum + high <= F64(count + 1) * (2.0 * largest_figure)
}

proof fn sums_keep_order(low: [F64], high: [F64]) {
  require are_each_at_most(low, high)
  decreases low.size
  claim 0.0 <= sum_in_order(low) <= sum_in_order(high) <= F64(low.size) * (2.0 * largest_figure)

  if low.size > 0 {
    last = low.size - 1
    sums_keep_order(low[..last], high[..last])
    adding_keeps_order(
      sum_in_order(low[..last]),
      sum_in_order(high[..last]),
      low[last],
      high[last],
      last,
    )
  }
}

proof fn means_keep_order(low: [F64], high: [F64]) {
  require are_each_at_most(low, high), low.size > 0
  claim 0.0 <= mean(low) <= mean(high)

  sums_keep_order(low, high)
}

proof fn figures_keep_order(low: Score, high: Score) {
  require has_no_more_hits(low, high)
  claim 0.0 <= (low.precision() else 0.0) <= (high.precision() else 0.0) <= largest_figure
  claim 0.0 <= (low.recall() else 0.0) <= (high.recall() else 0.0) <= largest_figure
  claim 0.0 <= (low.f1() else 0.0) <= (high.f1() else 0.0) <= largest_figure
}

// Whether two scores are out of the same totals, and `low` has no more hits than `high`.
pub spec fn has_no_more_hits(low: Score, high: Score) -> Bool {
  0 <= low.hits <= high.hits
    and 0 <= low.references == high.references
    and 0 <= low.predictions == high.predictions
}

pub proof fn more_hits_never_lower_it(low: [Score], high: [Score]) {
  require low.size == high.size <= 1 << 48,
    every i, score in low { has_no_more_hits(score, high[i]) }
  claim are_in_order(of(low), of(high))

  prove every i, score in low {
    0.0 <= (score.precision() else 0.0) <= (high[i].precision() else 0.0) <= largest_figure
      and 0.0 <= (score.recall() else 0.0) <= (high[i].recall() else 0.0) <= largest_figure
      and 0.0 <= (score.f1() else 0.0) <= (high[i].f1() else 0.0) <= largest_figure
  } by {
    figures_keep_order(score, high[i])
  }

  if low.size > 0 {
    means_keep_order(
      low.map(score => score.precision() else 0.0),
      high.map(score => score.precision() else 0.0),
    )
    means_keep_order(
      low.map(score => score.recall() else 0.0),
      high.map(score => score.recall() else 0.0),
    )
    means_keep_order(low.map(score => score.f1() else 0.0), high.map(score => score.f1() else 0.0))
  }
}

// Two averages are both none, or else each figure is in this order.
pub spec fn are_in_order(low: MacroAverage?, high: MacroAverage?) -> Bool {
  if low is some(a) and high is some(b) {
    0.0 <= a.precision <= b.precision and 0.0 <= a.recall <= b.recall and 0.0 <= a.f1 <= b.f1
  } else {
    low is none and high is none
  }
}
