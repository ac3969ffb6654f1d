// Finds the pairs whose edges say nothing about a habit, because another range might have been the
// one that was meant, or a piece of it.
import ./marks { Mark, Neighbors, lists_all, lists_only, overlap }
import ./outcomes { PredictionOutcome, ReferenceOutcome }

// As much of an outcome as matters here. A merge or a split is no sign of a rival: a graze can make
// one, so going by those would hide just the errors that reach a neighbor.
pub type Standing = paired | left_over | ignored

// For each reference, whether it's in a pair that has a rival.
pub fn of_pairs(
  references: [Mark],
  predictions: [Mark],
  neighbors: Neighbors,
  of_references: [ReferenceOutcome],
  of_predictions: [PredictionOutcome],
) -> List<Bool> {
  proved require neighbors.are_of(references, predictions)
  proved require references.size == of_references.size and predictions.size == of_predictions.size
  claim are_rivalries(result, references, predictions, of_references, of_predictions)

  reference_standings = of_references.map(standing_of_reference)
  prediction_standings = of_predictions.map(standing_of_prediction)
  List.filled_by(references.size, i => {
    :paired(j, _) = of_references[i] else return false
    has_rival(i, references, reference_standings, predictions[j], neighbors.of_predictions[j])
      or has_rival(j, predictions, prediction_standings, references[i], neighbors.of_references[i])
  })
}

pub fn standing_of_reference(outcome: ReferenceOutcome) -> Standing {
  match outcome {
    :paired(_, _) => :paired
    :merged(_) | :missed => :left_over
    :ignored => :ignored
  }
}

pub fn standing_of_prediction(outcome: PredictionOutcome) -> Standing {
  match outcome {
    :paired(_, _) => :paired
    :split(_) | :invented => :left_over
    :ignored => :ignored
  }
}

// Whether the mark at `paired` has a rival on its own side. `near` lists its partner's neighbors.
fn has_rival(
  paired: Size,
  side: [Mark],
  standings: [Standing],
  partner: Mark,
  near: [Size],
) -> Bool {
  proved require paired < side.size == standings.size
  proved require lists_all(near, partner, side) and lists_only(near, partner, side)
  claim result == has_rival_anywhere(paired, side, standings, partner)

  near.any(k => k != paired and is_rival(side[k], standings[k], side[paired], partner))
}

// Whether `other` is a rival of `paired`, which is on the same side, for its partner.
pub fn is_rival(other: Mark, standing: Standing, paired: Mark, partner: Mark) -> Bool {
  common = overlap(partner, other)
  if common == 0 or standing is :ignored { return false }
  (standing is :left_over and 2 * common >= other.length())
    or (common == overlap(partner, paired) and other.label == paired.label)
}

// Whether `flags` is what `of_pairs` would find if it tried every mark, and not just the neighbors.
pub spec fn are_rivalries(
  flags: [Bool],
  references: [Mark],
  predictions: [Mark],
  of_references: [ReferenceOutcome],
  of_predictions: [PredictionOutcome],
) -> Bool {
  reference_standings = of_references.map(standing_of_reference)
  prediction_standings = of_predictions.map(standing_of_prediction)
  flags.size == references.size == of_references.size
    and predictions.size == of_predictions.size
    and every i, outcome in of_references {
      flags[i]
        == (outcome is :paired(j, _)
          and j < predictions.size
          and (has_rival_anywhere(i, references, reference_standings, predictions[j])
            or has_rival_anywhere(j, predictions, prediction_standings, references[i])))
    }
}

pub spec fn has_rival_anywhere(
  paired: Size,
  side: [Mark],
  standings: [Standing],
  partner: Mark,
) -> Bool {
  paired < side.size == standings.size and any k, other in side {
    k != paired and is_rival(other, standings[k], side[paired], partner)
  }
}
