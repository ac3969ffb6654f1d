// Scores in which every label counts the same, however few ranges it has.
part proofs/macro_average

import ./counts { Score }

// Each figure is the plain mean of that figure over the labels, so `f1` needn't lie between the
// other two.
pub data MacroAverage { precision: F64, recall: F64, f1: F64 }

// A figure with nothing to divide by counts as zero. The sums round differently in another order,
// so the scores have to come in one that doesn't depend on how the ranges were listed.
pub fn of(scores: [Score]) -> MacroAverage? {
  if scores.is_empty() { return none }
  MacroAverage {
    precision: mean(scores.map(score => score.precision() else 0.0)),
    recall: mean(scores.map(score => score.recall() else 0.0)),
    f1: mean(scores.map(score => score.f1() else 0.0)),
  }
}

fn mean(figures: [F64]) -> F64 {
  claim identical(result, sum_in_order(figures) / F64(figures.size))

  var sum = 0.0
  for at, figure in figures {
    invariant identical(sum, sum_in_order(figures[..at]))

    sum += figure
  }

  sum / F64(figures.size)
}
