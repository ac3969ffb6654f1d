// Laws about several calls. This file is only here for its proofs, and users can't import it.
import ./src/columns { ShiftColumn, is_row_sum, shift_cell }
import ./src/macro_average { are_in_order, has_no_more_hits, more_hits_never_lower_it }
import ./src/proofs/raised_share {
  has_no_fewer_shortfalls, more_fall_short_of_more, nothing_falls_short_of_zero, rows_line_up,
  the_rest_is_unchanged,
}
import ./src/rules { Input }
import ./stretches { Counts, LabelRow, Layers, Score, Shifts, Span, Region, Tally, compare }

// Both scores divide by the same numbers, so more hits is a higher score, even after rounding.
pub proof fn lenient_is_never_below_strict(tally: Tally) {
  claim has_no_more_hits(tally.strict(), tally.lenient())
  claim is_no_higher(tally.strict(), tally.lenient())
}

pub proof fn nor_is_it_for_any_label(row: LabelRow) {
  claim is_no_higher(row.strict(), row.lenient())
}

pub proof fn nor_is_it_for_the_macro_average(tally: Tally) {
  claim are_in_order(tally.strict_macro(), tally.lenient_macro())
  claim (tally.strict_macro() is none) == tally.rows().is_empty()

  more_hits_never_lower_it(
    tally.rows().map(row => row.strict()),
    tally.rows().map(row => row.lenient()),
  )
}

spec fn is_no_higher(low: Score, high: Score) -> Bool {
  low.hits <= high.hits
    and is_at_most(low.precision(), high.precision())
    and is_at_most(low.recall(), high.recall())
    and is_at_most(low.f1(), high.f1())
}

// Two figures are both none, or else in this order.
spec fn is_at_most(low: F64?, high: F64?) -> Bool {
  (low is none) == (high is none) and 0.0 <= (low else 0.0) <= (high else 0.0)
}

// A score is worked out from a tally's counts alone, so a total's can't be a mean of other scores.
pub proof fn scores_are_shares_of_counts(score: Score) {
  require score.references >= 0, score.predictions >= 0

  spec hits = F64(score.hits)

  claim (score.precision() is none) == (score.predictions == 0)
  claim (score.recall() is none) == (score.references == 0)
  claim (score.f1() is none) == (score.references + score.predictions == 0)
  claim if score.precision() is some(share) { identical(share, hits / F64(score.predictions)) }
  claim if score.recall() is some(share) { identical(share, hits / F64(score.references)) }
  claim if score.f1() is some(share) {
    identical(share, 2.0 * hits / (F64(score.references) + F64(score.predictions)))
  }
}

// A program is never told that it leans the way that it errs less often, or that it has no habit
// when it keeps making the same error.
pub proof fn a_habit_follows_the_errors(shifts: Shifts) {
  claim if shifts.habit() == :early { shifts.early > shifts.late }
  claim if shifts.habit() == :late { shifts.late > shifts.early }
  claim if min(shifts.early, shifts.late) == 0 {
    (shifts.habit() is not none) == (shifts.early + shifts.late >= 5)
  }
}

// Whatever isn't ignored is scored, and earns credit at most once.
pub fn no_range_earns_credit_twice(
  references: [Span],
  predictions: [Span],
  tolerance: Int,
  ignore: [Region],
  layers: Layers,
  least_share: Int,
) -> Bool {
  claim if succeeds { result }

  tally = compare(references, predictions, tolerance, ignore, layers, least_share).tally
  score = tally.lenient()
  score.references == references.size - tally.counts.ignored_references
    and score.predictions == predictions.size - tally.counts.ignored_predictions
    and score.hits <= min(score.references, score.predictions)
}

// Strict scoring credits the correct pairs, and lenient scoring those with loose edges too,
// unless they're below the least share.
pub proof fn scores_follow_from_outcomes(
  references: [Span],
  predictions: [Span],
  tolerance: Int,
  ignore: [Region],
  layers: Layers,
  least_share: Int,
) {
  spec input = Input { references, predictions, tolerance, ignore, layers, least_share }

  claim if compare(references, predictions, tolerance, ignore, layers, least_share) returns report {
    report.tally.strict().hits == report.references.count(each => each is :paired(_, :correct))
      and report.tally.lenient().hits
        == report.tally.strict().hits
          + report.references.count(each => each is :paired(_, :loose_edges))
          - input.shortfalls(report.references).count(is_short => is_short)
      and report.tally.strict().references
        == references.size - report.references.count(each => each is :ignored)
      and report.tally.strict().predictions
        == predictions.size - report.predictions.count(each => each is :ignored)
  }
}

// With no least share, every pair with the right label earns lenient credit.
pub proof fn nothing_is_below_a_share_of_zero(
  references: [Span],
  predictions: [Span],
  tolerance: Int,
  ignore: [Region],
  layers: Layers,
) {
  claim if compare(references, predictions, tolerance, ignore, layers) returns report {
    report.tally.below_share == 0
      and every label: Text { report.tally.row_or_empty(label).below_share == 0 }
  }

  if compare(references, predictions, tolerance, ignore, layers) returns report {
    nothing_falls_short_of_zero(
      Input { references, predictions, tolerance, ignore, layers, least_share: 0 },
      report,
    )
  }
}

// Raising the least share changes no outcome, count, shift or confusion, and wins no pair credit.
pub proof fn a_higher_share_only_adds_shortfalls(
  references: [Span],
  predictions: [Span],
  tolerance: Int,
  ignore: [Region],
  layers: Layers,
  least_share: Int,
  raised: Int,
) {
  require least_share <= raised

  spec input = Input { references, predictions, tolerance, ignore, layers, least_share }

  claim if compare(references, predictions, tolerance, ignore, layers, least_share) returns before {
    if compare(references, predictions, tolerance, ignore, layers, raised) returns after {
      before.references == after.references
        and before.predictions == after.predictions
        and before.tally.differs_only_in_shortfalls(after.tally)
        and has_no_fewer_shortfalls(before.tally, after.tally)
    }
  }

  if compare(references, predictions, tolerance, ignore, layers, least_share) returns before {
    if compare(references, predictions, tolerance, ignore, layers, raised) returns after {
      more_fall_short_of_more(input, raised, before, after)
      the_rest_is_unchanged(input, raised, before, after)
    }
  }
}

// So it leaves each strict score as it was, and raises no lenient one, even after rounding.
pub proof fn shortfalls_only_lower_lenient_scores(before: Tally, after: Tally) {
  require before.differs_only_in_shortfalls(after), has_no_fewer_shortfalls(before, after)
  claim after.strict() == before.strict() and is_no_higher(after.lenient(), before.lenient())
  claim every label: Text {
    (old_row, row) = (before.row_or_empty(label), after.row_or_empty(label))
    row.strict() == old_row.strict() and is_no_higher(row.lenient(), old_row.lenient())
  }

  claim identical(after.strict_macro(), before.strict_macro())
  claim are_in_order(after.lenient_macro(), before.lenient_macro())

  fewer_hits_score_no_higher(after.lenient(), before.lenient())

  rows_line_up(before, after)
  prove after.rows().map(row => row.strict()) == before.rows().map(row => row.strict())
  more_hits_never_lower_it(
    after.rows().map(row => row.lenient()),
    before.rows().map(row => row.lenient()),
  )
}

proof fn fewer_hits_score_no_higher(low: Score, high: Score) {
  require has_no_more_hits(low, high)
  claim is_no_higher(low, high)
}

// `Tally.rows` claims the same of their counts and shifts.
pub proof fn label_scores_add_up(tally: Tally) {
  spec rows = tally.rows()

  claim rows.sum(row => row.strict().hits) == tally.strict().hits
  claim rows.sum(row => row.lenient().hits) == tally.lenient().hits
  claim rows.sum(row => row.strict().references) == tally.strict().references
  claim rows.sum(row => row.strict().predictions) == tally.strict().predictions
}

pub fn totals_are_sums(a: Tally, b: Tally) -> Tally {
  claim counts_add_up(a.counts, b.counts, result.counts)
  claim scores_add_up(a.strict(), b.strict(), result.strict())
  claim scores_add_up(a.lenient(), b.lenient(), result.lenient())
  claim shifts_add_up(a.starts, b.starts, result.starts)
  claim shifts_add_up(a.ends, b.ends, result.ends)
  claim every labels: (Text, Text) {
    result.times_confused(labels) == a.times_confused(labels) + b.times_confused(labels)
  }

  claim every label: Text {
    (result.row(label) is none) == (a.row(label) is none and b.row(label) is none)
      and is_row_sum(a.row_or_empty(label), b.row_or_empty(label), result.row_or_empty(label))
  }

  var total = copy a
  total.add(b)
  total
}

pub proof fn a_total_starts_from_nothing() {
  claim Tally().counts.reference_count() == 0 and Tally().counts.prediction_count() == 0
  claim is_nothing(Tally().starts) and is_nothing(Tally().ends)
  claim every labels: (Text, Text) { Tally().times_confused(labels) == 0 }
  claim every label: Text { Tally().row(label) is none }
}

spec fn is_nothing(shifts: Shifts) -> Bool {
  shifts.early == 0 and shifts.exact == 0 and shifts.late == 0 and shifts.total == 0
}

spec fn shifts_add_up(a: Shifts, b: Shifts, sum: Shifts) -> Bool {
  every column: ShiftColumn {
    shift_cell(sum, column) == shift_cell(a, column) + shift_cell(b, column)
  }
}

spec fn scores_add_up(a: Score, b: Score, sum: Score) -> Bool {
  sum.hits == a.hits + b.hits
    and sum.references == a.references + b.references
    and sum.predictions == a.predictions + b.predictions
}

spec fn counts_add_up(a: Counts, b: Counts, sum: Counts) -> Bool {
  sum.correct == a.correct + b.correct
    and sum.loose_edges == a.loose_edges + b.loose_edges
    and sum.wrong_label == a.wrong_label + b.wrong_label
    and sum.wrong_label_and_edges == a.wrong_label_and_edges + b.wrong_label_and_edges
    and sum.merged == a.merged + b.merged
    and sum.missed == a.missed + b.missed
    and sum.ignored_references == a.ignored_references + b.ignored_references
    and sum.split == a.split + b.split
    and sum.invented == a.invented + b.invented
    and sum.ignored_predictions == a.ignored_predictions + b.ignored_predictions
}
