// Compares the labeled ranges that a program found with a reference, telling wrong labels and loose
// edges from splits, merges, misses and inventions.

pub module

import ./src/counts
import ./src/habits
import ./src/ignored
import ./src/label_rows
import ./src/layers as layering
import ./src/macro_average
import ./src/marks { Neighbors }
import ./src/outcomes
import ./src/pairing
import ./src/proofs/marks_of_spans {
  Marked, best_pairing_shares_most, labels_and_edges_are_the_same, leftovers_measure_the_same,
  pairs_measure_the_same, rivals_are_the_same, shares_measure_the_same,
}
import ./src/rivals
import ./src/rules
import ./src/sides
import ./src/summary as tables
import ./src/tally

pub type Groups = layering.Groups

pub type Region = ignored.Region
pub type Layers = layering.Layers
pub type Fit = pairing.Fit
pub type ReferenceOutcome = outcomes.ReferenceOutcome
pub type PredictionOutcome = outcomes.PredictionOutcome
pub type Tally = tally.Tally
pub type Counts = counts.Counts
pub type Score = counts.Score
pub type Confusion = tally.Confusion
pub type Shifts = habits.Shifts
pub type Habit = habits.Habit
pub type LabelRow = label_rows.LabelRow
pub type ReferenceCounts = label_rows.ReferenceCounts
pub type PredictionCounts = label_rows.PredictionCounts
pub type MacroAverage = macro_average.MacroAverage

// A labeled range, from `start` up to but not including `end`. The unit is the caller's, such as
// bytes, tokens, samples or milliseconds.
pub data Span { start: Int, end: Int, label: Text }

// Each index is the range's position in the list that it was passed in.
pub type InvalidInput =
  | negative_tolerance
  | bad_reference(Size)
  | bad_prediction(Size)
  | bad_region(Size)
  | label_in_two_groups(Text)
  | bad_least_share

pub InvalidInput is Shown {
  fn text(self) -> Text {
    match self {
      :negative_tolerance => "the tolerance is negative"
      :bad_reference(index) => "the reference at index {index} doesn't end after it starts"
      :bad_prediction(index) => "the prediction at index {index} doesn't end after it starts"
      :bad_region(index) => "the ignored region at index {index} ends before it starts"
      :label_in_two_groups(label) => "the label \"{label}\" is in two groups"
      :bad_least_share => "the least share isn't from 0 to 100"
    }
  }
}

// The result for one document. Each list has an outcome for each range, in the caller's order.
pub data Report {
  references: List<ReferenceOutcome>,
  predictions: List<PredictionOutcome>,
  tally: Tally,
}

// Compares one document's predictions with its references. The ranges may be in any order, and may
// overlap. An edge counts as right if it's no more than `tolerance` from the reference's. The parts
// of ranges that are inside the regions in `ignore` aren't scored. Each of the `layers` is judged
// as if it were alone. A pair with loose edges only earns lenient credit if its overlap is at least
// `least_share` percent of what its two ranges cover together.
pub fn compare(
  references: [Span],
  predictions: [Span],
  tolerance: Int = 0,
  ignore: [Region] = [],
  layers: Layers = :one,
  least_share: Int = 0,
) -> Report fails InvalidInput {
  claim fails
    == (tolerance < 0
      or references.any(span => span.start >= span.end)
      or predictions.any(span => span.start >= span.end)
      or ignore.any(region => region.start > region.end)
      or not layering.are_disjoint(layers.groups())
      or least_share < 0
      or least_share > 100)

  claim if fails :label_in_two_groups(label) { layering.is_first_repeat(label, layers.groups()) }

  // Every range has one outcome, and is counted once.
  claim if succeeds {
    result.references.size == references.size
      and result.predictions.size == predictions.size
      and result.tally.counts.reference_count() == references.size
      and result.tally.counts.prediction_count() == predictions.size
  }

  // Each count is the number of outcomes in its category.
  claim if succeeds {
    result.tally.counts.are_of(result.references, result.predictions)
  }

  // No range is in two pairs.
  claim if succeeds { outcomes.agree(result.references, result.predictions) }

  // These are spelled out in src/rules.stet.
  spec input = rules.Input { references, predictions, tolerance, ignore, layers, least_share }
  claim if succeeds {
    input.has_greatest_overlap(result) and input.has_fair_pairs(result)
  }

  claim if succeeds {
    input.ignores_what_is_inside(result) and input.excuses_leftovers(result)
  }

  claim if succeeds {
    input.has_right_merges(result) and input.has_right_splits(result)
  }

  claim if succeeds {
    input.has_right_confusions(result) and input.has_right_shifts(result)
  }

  claim if succeeds { input.has_right_rows(result) }
  claim if succeeds { input.has_right_shortfalls(result) }

  refuse_bad_input(references, predictions, tolerance, ignore, layers, least_share)
  (reference_side, prediction_side) =
    sides.of_spans(references, predictions, tolerance, ignore, layers)
  options = reference_side.neighbors(prediction_side)
  pairs = pairing.pair(reference_side, prediction_side, options, tolerance)

  // The predictions' neighbors are only found now, so that they don't add to the solver's memory.
  neighbors = Neighbors {
    of_references: options,
    of_predictions: prediction_side.neighbors(reference_side),
  }

  reference_marks = reference_side.marks
  prediction_marks = prediction_side.marks
  of_references =
    outcomes.of_references(reference_marks, prediction_marks, neighbors, pairs, tolerance)
  of_predictions =
    outcomes.of_predictions(reference_marks, prediction_marks, neighbors, pairs, tolerance)
  has_rival =
    rivals.of_pairs(reference_marks, prediction_marks, neighbors, of_references, of_predictions)
  summed = tally.of_document(
    reference_marks, prediction_marks, of_references, of_predictions, has_rival, least_share,
  )

  // The steps above make claims about marks, and these lemmas carry them over to the spans.
  spec marked = Marked(input, reference_marks, prediction_marks)
  proof pairs_measure_the_same(marked)
  proof labels_and_edges_are_the_same(marked)
  prove rules.partners_of_references(of_references) == pairs.of_references
  proof leftovers_measure_the_same(marked, pairs.of_predictions)
  proof leftovers_measure_the_same(marked.swapped(), pairs.of_references)
  proof best_pairing_shares_most(marked, pairs.of_references)
  proof shares_measure_the_same(marked, of_references)
  proof rivals_are_the_same(marked, has_rival, of_references, of_predictions)

  Report { references: of_references, predictions: of_predictions, tally: summed }
}

// The scores, categories, edges and confused labels, as plain-text tables.
pub fn summary(total: Tally) -> Text { tables.of(total) }

fn refuse_bad_input(
  references: [Span],
  predictions: [Span],
  tolerance: Int,
  ignore: [Region],
  layers: Layers,
  least_share: Int,
) fails InvalidInput {
  if tolerance < 0 { fail :negative_tolerance }

  // A span with no length overlaps nothing, so even a perfect prediction of it would be an error.
  if references.find_where(has_no_length) is some(index) { fail :bad_reference(index) }
  if predictions.find_where(has_no_length) is some(index) { fail :bad_prediction(index) }
  if ignore.find_where(is_backward) is some(index) { fail :bad_region(index) }
  if layering.repeated_label(layers) is some(label) { fail :label_in_two_groups(label) }
  if not (0 <= least_share <= 100) { fail :bad_least_share }
}

fn has_no_length(span: Span) -> Bool { span.end <= span.start }

fn is_backward(region: Region) -> Bool { region.end < region.start }
