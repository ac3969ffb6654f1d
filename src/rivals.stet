// Finds the pairs whose edges say nothing about a habit, because another range might have been the
// one that was meant, or a piece of it.
import ./marks { Mark, Neighbors, overlap }
import ./outcomes { PredictionOutcome, ReferenceOutcome }

// As much of an outcome as matters here. A merge or a split is no sign of a rival: a graze can make
// one, so going by those would hide just the errors that reach a neighbor.
type Standing = paired(Size) | left_over | ignored

// For each reference, whether it's in a pair that has a rival.
pub fn of_pairs(
  references: [Mark],
  predictions: [Mark],
  neighbors: Neighbors,
  of_references: [ReferenceOutcome],
  of_predictions: [PredictionOutcome],
) -> List<Bool> {
  expected = of_references.map(standing_of_reference)
  found = of_predictions.map(standing_of_prediction)
  List.filled_by(references.size, i => {
    :paired(j, _) = of_references[i] else return false
    has_rival(i, references, expected, predictions[j], neighbors.of_predictions[j])
      or has_rival(j, predictions, found, references[i], neighbors.of_references[i])
  })
}

fn standing_of_reference(outcome: ReferenceOutcome) -> Standing {
  match outcome {
    :paired(partner, _) => :paired(partner)
    :merged(_) | :missed => :left_over
    :ignored => :ignored
  }
}

fn standing_of_prediction(outcome: PredictionOutcome) -> Standing {
  match outcome {
    :paired(partner, _) => :paired(partner)
    :split(_) | :invented => :left_over
    :ignored => :ignored
  }
}

// Whether the mark at `paired` has a rival on its own side. `near` lists its partner's neighbors.
fn has_rival(
  paired: Size,
  side: [Mark],
  standings: [Standing],
  partner: Mark,
  near: [Size],
) -> Bool {
  near.any(k => k != paired and is_rival(side[k], standings[k], side[paired], partner))
}

// Whether `other` is a rival of `paired`, which is on the same side, for its partner.
fn is_rival(other: Mark, standing: Standing, paired: Mark, partner: Mark) -> Bool {
  common = overlap(partner, other)
  if common == 0 or standing is :ignored { return false }
  (standing is :left_over and 2 * common >= other.length())
    or (common == overlap(partner, paired) and other.label == paired.label)
}
