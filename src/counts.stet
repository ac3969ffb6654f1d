// How many ranges fell into each category, and the scores that follow from that.
import ./outcomes { PredictionOutcome, ReferenceOutcome, agree, sides_have_as_many_pairs }

// The first four count pairs, each of which is one reference and one prediction.
pub data Counts {
  correct: Size = 0,
  loose_edges: Size = 0,
  wrong_label: Size = 0,
  wrong_label_and_edges: Size = 0,

  // The references that were left over.
  merged: Size = 0,
  missed: Size = 0,
  ignored_references: Size = 0,

  // The predictions that were left over.
  split: Size = 0,
  invented: Size = 0,
  ignored_predictions: Size = 0,
}

internal fn of_outcomes(
  references: [ReferenceOutcome],
  predictions: [PredictionOutcome],
) -> Counts {
  proved require agree(references, predictions)
  claim result.are_of(references, predictions)
  claim result.reference_count() == references.size
    and result.prediction_count() == predictions.size

  proof sides_have_as_many_pairs(references, predictions)
  prove predictions.size
    == predictions.count(each => each is :paired(_, :correct))
      + predictions.count(each => each is :paired(_, :loose_edges))
      + predictions.count(each => each is :paired(_, :wrong_label))
      + predictions.count(each => each is :paired(_, :wrong_label_and_edges))
      + predictions.count(each => each is :split(_))
      + predictions.count(each => each is :invented)
      + predictions.count(each => each is :ignored)

  Counts {
    correct: references.count(each => each is :paired(_, :correct)),
    loose_edges: references.count(each => each is :paired(_, :loose_edges)),
    wrong_label: references.count(each => each is :paired(_, :wrong_label)),
    wrong_label_and_edges: references.count(each => each is :paired(_, :wrong_label_and_edges)),
    merged: references.count(each => each is :merged(_)),
    missed: references.count(each => each is :missed),
    ignored_references: references.count(each => each is :ignored),
    split: predictions.count(each => each is :split(_)),
    invented: predictions.count(each => each is :invented),
    ignored_predictions: predictions.count(each => each is :ignored),
  }
}

internal fn Counts.plus(self, other: Counts) -> Counts {
  Counts {
    correct: @correct + other.correct,
    loose_edges: @loose_edges + other.loose_edges,
    wrong_label: @wrong_label + other.wrong_label,
    wrong_label_and_edges: @wrong_label_and_edges + other.wrong_label_and_edges,
    merged: @merged + other.merged,
    missed: @missed + other.missed,
    ignored_references: @ignored_references + other.ignored_references,
    split: @split + other.split,
    invented: @invented + other.invented,
    ignored_predictions: @ignored_predictions + other.ignored_predictions,
  }
}

pub fn Counts.pairs(self) -> Int {
  @correct + @loose_edges + @wrong_label + @wrong_label_and_edges
}

internal fn Counts.score(self, hits: Int) -> Score {
  Score {
    hits,
    references: @pairs() + @merged + @missed,
    predictions: @pairs() + @split + @invented,
  }
}

// Whether each count is the number of outcomes in its category, on each side that has that
// category.
pub spec fn Counts.are_of(
  self,
  references: [ReferenceOutcome],
  predictions: [PredictionOutcome],
) -> Bool {
  @correct == references.count(each => each is :paired(_, :correct))
    and @loose_edges == references.count(each => each is :paired(_, :loose_edges))
    and @wrong_label == references.count(each => each is :paired(_, :wrong_label))
    and @wrong_label_and_edges
      == references.count(each => each is :paired(_, :wrong_label_and_edges))
    and @merged == references.count(each => each is :merged(_))
    and @missed == references.count(each => each is :missed)
    and @ignored_references == references.count(each => each is :ignored)
    and @correct == predictions.count(each => each is :paired(_, :correct))
    and @loose_edges == predictions.count(each => each is :paired(_, :loose_edges))
    and @wrong_label == predictions.count(each => each is :paired(_, :wrong_label))
    and @wrong_label_and_edges
      == predictions.count(each => each is :paired(_, :wrong_label_and_edges))
    and @split == predictions.count(each => each is :split(_))
    and @invented == predictions.count(each => each is :invented)
    and @ignored_predictions == predictions.count(each => each is :ignored)
}

// The references in all of the categories together, including those that were ignored.
pub spec fn Counts.reference_count(self) -> Int {
  @correct
    + @loose_edges
    + @wrong_label
    + @wrong_label_and_edges
    + @merged
    + @missed
    + @ignored_references
}

// The same for predictions.
pub spec fn Counts.prediction_count(self) -> Int {
  @correct
    + @loose_edges
    + @wrong_label
    + @wrong_label_and_edges
    + @split
    + @invented
    + @ignored_predictions
}

// The pairs that earned credit, out of the references and predictions that weren't ignored.
pub data Score { hits: Int, references: Int, predictions: Int }

// The share of predictions that earned credit, or none if there were no predictions.
pub fn Score.precision(self) -> F64? { share(F64(@hits), F64(@predictions)) }

// The share of references that earned credit, or none if there were no references.
pub fn Score.recall(self) -> F64? { share(F64(@hits), F64(@references)) }

// The harmonic mean of precision and recall, or none if there were no ranges at all.
pub fn Score.f1(self) -> F64? {
  share(2.0 * F64(@hits), F64(@references) + F64(@predictions))
}

fn share(part: F64, whole: F64) -> F64? {
  if whole == 0.0 { none } else { part / whole }
}
