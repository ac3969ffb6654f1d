// What `compare` promises, in terms of the ranges and regions that the caller gave. Lengths are
// found by counting units, so that these rules share nothing with the code that they judge.
import ../stretches { Report, Span }
import ./ignored { Region, is_all_ignored, is_nearly_ignored, kept_units, position_once_cut }
import ./layers { Layers }
import ./optimal { is_one_to_one }
import ./outcomes { PredictionOutcome, ReferenceOutcome }
import ./pairing { Fit }
import ./tally { Tally }

pub spec data Input {
  references: List<Span>,
  predictions: List<Span>,
  tolerance: Int,
  ignore: List<Region>,
  layers: Layers,
  least_share: Int,
}

// No other pairing has more overlap within the layers and outside the ignored regions.
pub spec fn Input.has_greatest_overlap(self, report: Report) -> Bool {
  @shares_most(partners_of_references(report.references))
}

// Each pair overlaps within a layer, and its fit follows from its labels and edges.
pub spec fn Input.has_fair_pairs(self, report: Report) -> Bool {
  every i, span in @references {
    if report.references.get(i) is some(:paired(j, fit)) {
      j < @predictions.size and @is_fair_pair(span, @predictions[j], fit)
    }
  }
}

// A range that's wholly inside the ignored regions is ignored, so it's in no pair and no score.
pub spec fn Input.ignores_what_is_inside(self, report: Report) -> Bool {
  (every i, span in @references {
    if is_all_ignored(@ignore, span.start, span.end) { report.references.get(i) is some(:ignored) }
  })
    and every j, span in @predictions {
      if is_all_ignored(@ignore, span.start, span.end) {
        report.predictions.get(j) is some(:ignored)
      }
    }
}

// A leftover is ignored just if it sticks out of a region by no more than the tolerance.
pub spec fn Input.excuses_leftovers(self, report: Report) -> Bool {
  (every i, span in @references {
    report.references.get(i) is some(:paired(_, _))
      or (report.references.get(i) is some(:ignored))
        == is_nearly_ignored(@ignore, span.start, span.end, @tolerance)
  })
    and every j, span in @predictions {
      report.predictions.get(j) is some(:paired(_, _))
        or (report.predictions.get(j) is some(:ignored))
          == is_nearly_ignored(@ignore, span.start, span.end, @tolerance)
    }
}

// Any other leftover reference is merged into the prediction that took in most of it, or missed if
// none did more than graze it.
pub spec fn Input.has_right_merges(self, report: Report) -> Bool {
  partners = partners_of_predictions(report.predictions)
  every i, span in @references {
    if report.references.get(i) is some(outcome) and outcome is :merged(_) | :missed {
      is_absorber(
        merged_into(outcome),
        @units_beyond(span, @predictions, partners, @references),
        kept_units(@ignore, span.start, span.end),
        @tolerance,
      )
    }
  }
}

// The same for a prediction, which is split from a reference or invented.
pub spec fn Input.has_right_splits(self, report: Report) -> Bool {
  partners = partners_of_references(report.references)
  every j, span in @predictions {
    if report.predictions.get(j) is some(outcome) and outcome is :split(_) | :invented {
      is_absorber(
        split_from(outcome),
        @units_beyond(span, @references, partners, @predictions),
        kept_units(@ignore, span.start, span.end),
        @tolerance,
      )
    }
  }
}

// Each confusion's count is the number of pairs with those two labels.
pub spec fn Input.has_right_confusions(self, report: Report) -> Bool {
  mistaken = mistaken_labels(
    @references.map(span => span.label),
    @predictions.map(span => span.label),
    report.references,
  )
  every labels: (Text, Text) {
    report.tally.times_confused(labels) == mistaken.count(each => each == some(labels))
  }
}

// The shifts are those of the pairs with the right label and no rival, measured with the ignored
// regions cut out.
pub spec fn Input.has_right_shifts(self, report: Report) -> Bool {
  report.tally.starts.are_of(@start_shifts(report))
    and report.tally.ends.are_of(@end_shifts(report))
}

// A label's row has the outcomes and the shifts of just its own ranges. No row is empty, so it has
// one just if some of them aren't ignored.
pub spec fn Input.has_right_rows(self, report: Report) -> Bool {
  has_rows_of(
    report.tally,
    @references.map(span => span.label),
    @predictions.map(span => span.label),
    report.references,
    report.predictions,
    @start_shifts(report),
    @end_shifts(report),
  )
}

// The pairs that lose their lenient credit are those with loose edges and too small a share, and
// each counts against its own label.
pub spec fn Input.has_right_shortfalls(self, report: Report) -> Bool {
  has_shortfalls_of(
    report.tally,
    @references.map(span => span.label),
    @shortfalls(report.references),
  )
}

// The rest are the terms that those rules use.

// For each reference, whether it's in a pair with loose edges that's below the least share.
pub spec fn Input.shortfalls(self, outcomes: [ReferenceOutcome]) -> List<Bool> {
  range_list(0, outcomes.size).map(i => {
    outcomes.get(i) is some(:paired(j, :loose_edges))
      and 0 <= i < @references.size
      and j < @predictions.size
      and 100 * @shared_units(@references[i], @predictions[j])
        < @least_share * @covered_units(@references[i], @predictions[j])
  })
}

pub spec fn has_shortfalls_of(tally: Tally, reference_labels: [Str], shortfalls: [Bool]) -> Bool {
  tally.below_share == shortfalls.count(is_short => is_short) and every label: Text {
    tally.row_or_empty(label).below_share
      == only_for(label, reference_labels, shortfalls, false).count(is_short => is_short)
  }
}

pub spec fn has_rows_of(
  tally: Tally,
  reference_labels: [Str],
  prediction_labels: [Str],
  of_references: [ReferenceOutcome],
  of_predictions: [PredictionOutcome],
  starts: [Int?],
  ends: [Int?],
) -> Bool {
  every label: Text {
    row = tally.row_or_empty(label)
    row.references.are_of(only_for(label, reference_labels, of_references, :ignored))
      and row.predictions.are_of(only_for(label, prediction_labels, of_predictions, :ignored))
      and row.starts.are_of(only_for(label, reference_labels, starts, none))
      and row.ends.are_of(only_for(label, reference_labels, ends, none))
  }
}

// Each range's item if the range has this label, and `blank` if it has another.
pub spec fn only_for<T: Exact>(label: Str, labels: [Str], items: [T], blank: T) -> List<T> {
  range_list(0, items.size).map(i => {
    if 0 <= i < min(labels.size, items.size) and labels[i] == label { items[i] } else { blank }
  })
}

spec fn Input.start_shifts(self, report: Report) -> List<Int?> {
  edge_shifts(
    @starts_once_cut(@references),
    @starts_once_cut(@predictions),
    report.references,
    @rivalries(report.references, report.predictions),
  )
}

spec fn Input.end_shifts(self, report: Report) -> List<Int?> {
  edge_shifts(
    @ends_once_cut(@references),
    @ends_once_cut(@predictions),
    report.references,
    @rivalries(report.references, report.predictions),
  )
}

// For each reference, whether it's in a pair that has a rival.
pub spec fn Input.rivalries(
  self,
  of_references: [ReferenceOutcome],
  of_predictions: [PredictionOutcome],
) -> List<Bool> {
  range_list(0, of_references.size).map(i => {
    of_references.get(i) is some(:paired(j, _))
      and (@has_rival_reference(i, j, of_references) or @has_rival_prediction(i, j, of_predictions))
  })
}

pub spec fn Input.has_rival_reference(self, i: Int, j: Int, outcomes: [ReferenceOutcome]) -> Bool {
  0 <= i < @references.size and 0 <= j < @predictions.size and any k, other in @references {
    k != i
      and outcomes.get(k) is some(outcome)
      and outcome is not :ignored
      and @is_rival(other, outcome is not :paired(_, _), @references[i], @predictions[j])
  }
}

pub spec fn Input.has_rival_prediction(
  self,
  i: Int,
  j: Int,
  outcomes: [PredictionOutcome],
) -> Bool {
  0 <= i < @references.size and 0 <= j < @predictions.size and any k, other in @predictions {
    k != j
      and outcomes.get(k) is some(outcome)
      and outcome is not :ignored
      and @is_rival(other, outcome is not :paired(_, _), @predictions[j], @references[i])
  }
}

// Whether `other` overlaps the partner of `paired`, and either is a leftover that's at least half
// inside it, or has the label of `paired` and just as long an overlap.
pub spec fn Input.is_rival(
  self,
  other: Span,
  is_left_over: Bool,
  paired: Span,
  partner: Span,
) -> Bool {
  units = @shared_units(partner, other)
  is_half_inside = 2 * units >= kept_units(@ignore, other.start, other.end)
  is_tied = other.label == paired.label and units == @shared_units(partner, paired)
  units > 0 and ((is_left_over and is_half_inside) or is_tied)
}

pub spec fn Input.starts_once_cut(self, spans: [Span]) -> List<Int> {
  spans.map(span => position_once_cut(@ignore, span.start))
}

pub spec fn Input.ends_once_cut(self, spans: [Span]) -> List<Int> {
  spans.map(span => position_once_cut(@ignore, span.end))
}

// How many units are in both ranges, and aren't ignored. Ranges in different layers share none.
pub spec fn Input.shared_units(self, a: Span, b: Span) -> Int {
  if not @layers.join(a.label, b.label) { return 0 }
  kept_units(@ignore, max(a.start, b.start), min(a.end, b.end))
}

// How many units that aren't ignored are in either of two ranges that overlap.
pub spec fn Input.covered_units(self, a: Span, b: Span) -> Int {
  kept_units(@ignore, min(a.start, b.start), max(a.end, b.end))
}

// How many units that aren't ignored lie between two edges. It's negative if `to` comes first.
pub spec fn Input.shift(self, from: Int, to: Int) -> Int {
  kept_units(@ignore, from, to) - kept_units(@ignore, to, from)
}

// Whether two ranges overlap, and the fit says just what's wrong with the label and the edges.
spec fn Input.is_fair_pair(self, reference: Span, prediction: Span, fit: Fit) -> Bool {
  has_right_label = reference.label == prediction.label
  has_right_edges = -@tolerance <= @shift(reference.start, prediction.start) <= @tolerance
    and -@tolerance <= @shift(reference.end, prediction.end) <= @tolerance

  @shared_units(reference, prediction) > 0
    and (fit is :correct | :loose_edges) == has_right_label
    and (fit is :correct | :wrong_label) == has_right_edges
}

pub spec fn partners_of_references(outcomes: [ReferenceOutcome]) -> List<Size?> {
  outcomes.map(outcome => if outcome is :paired(index, _) { some(index) } else { none })
}

pub spec fn partners_of_predictions(outcomes: [PredictionOutcome]) -> List<Size?> {
  outcomes.map(outcome => if outcome is :paired(index, _) { some(index) } else { none })
}

pub spec fn Input.total_shared(self, partners: [Size?]) -> Int {
  if partners.is_empty() { return 0 }
  i = partners.size - 1
  earlier = @total_shared(partners[..i])
  if partners[i] is some(j) and i < @references.size and j < @predictions.size {
    earlier + @shared_units(@references[i], @predictions[j])
  } else {
    earlier
  }
}

// Whether no way of pairing the ranges one to one has more units in common than this one.
pub spec fn Input.shares_most(self, partners: [Size?]) -> Bool {
  every other: List<Size?> {
    if is_one_to_one(other, @references.size, @predictions.size) {
      @total_shared(other) <= @total_shared(partners)
    }
  }
}

pub spec fn merged_into(outcome: ReferenceOutcome) -> Size? {
  if outcome is :merged(index) { some(index) } else { none }
}

pub spec fn split_from(outcome: PredictionOutcome) -> Size? {
  if outcome is :split(index) { some(index) } else { none }
}

// For each of the other side's ranges, the units that it shares with a leftover and not with its
// own partner, which `partners` gives as an index into `own`. One with no partner takes in nothing,
// and nor does one in another layer.
pub spec fn Input.units_beyond(
  self,
  leftover: Span,
  others: [Span],
  partners: [Size?],
  own: [Span],
) -> List<Int> {
  range_list(0, others.size).map(j => {
    if 0 <= j < others.size
        and partners.get(j) is some(some(k))
        and k < own.size
        and @layers.join(leftover.label, others[j].label) {
      start = max(leftover.start, others[j].start)
      end = min(leftover.end, others[j].end)
      kept_units(@ignore, start, end)
        - kept_units(@ignore, max(start, own[k].start), min(end, own[k].end))
    } else {
      0
    }
  })
}

// Whether `named` has the greatest amount, or is none if every amount is only a graze.
pub spec fn is_absorber(named: Size?, amounts: [Int], length: Int, tolerance: Int) -> Bool {
  if named is some(j) {
    j < amounts.size
      and is_more_than_a_graze(amounts[j], length, tolerance)
      and every amount in amounts { amount <= amounts[j] }
  } else {
    every amount in amounts { not is_more_than_a_graze(amount, length, tolerance) }
  }
}

spec fn is_more_than_a_graze(amount: Int, length: Int, tolerance: Int) -> Bool {
  amount > 0 and (amount > tolerance or amount == length)
}

// For each reference, its label and its partner's, if it's paired with a wrong label.
pub spec fn mistaken_labels(
  references: [Str],
  predictions: [Str],
  outcomes: [ReferenceOutcome],
) -> List<(Str, Str)?> {
  range_list(0, outcomes.size).map(i => {
    if outcomes.get(i) is some(:paired(j, :wrong_label | :wrong_label_and_edges))
        and 0 <= i < references.size
        and j < predictions.size {
      some((references[i], predictions[j]))
    } else {
      none
    }
  })
}

// For each reference, how far its partner's edge is after its own. It's none unless they have the
// same label, and no rival.
pub spec fn edge_shifts(
  references: [Int],
  predictions: [Int],
  of_references: [ReferenceOutcome],
  has_rival: [Bool],
) -> List<Int?> {
  range_list(0, of_references.size).map(i => {
    if of_references.get(i) is some(:paired(j, :correct | :loose_edges))
        and 0 <= i < references.size
        and j < predictions.size
        and has_rival.get(i) is some(false) {
      some(predictions[j] - references[i])
    } else {
      none
    }
  })
}
