// Why measuring marks gives the same answers as counting the units of their spans.
import ../../stretches { Span }
import ../ignored { Region, kept_units, position_once_cut }
import ../marks { Mark, is_below_share, overlap }
import ../optimal { is_best, total_overlap }
import ../outcomes { PredictionOutcome, ReferenceOutcome, amounts_beyond }
import ../rivals {
  Standing, are_rivalries, has_rival_anywhere, is_rival, standing_of_prediction,
  standing_of_reference,
}
import ../rules { Input }
import ../tally { shortfalls }

pub spec fn is_mark_of(mark: Mark, span: Span, ignore: [Region]) -> Bool {
  mark.start == position_once_cut(ignore, span.start)
    and mark.end == position_once_cut(ignore, span.end)
    and mark.label == span.label
}

pub spec fn are_marks_of(marks: [Mark], spans: [Span], ignore: [Region]) -> Bool {
  marks.size == spans.size and every i, span in spans { is_mark_of(marks[i], span, ignore) }
}

// An input, and the marks that were made of its ranges. The lemmas below are all about one.
pub spec type Marked {
  pub readonly input: Input,
  pub readonly references: List<Mark>,
  pub readonly predictions: List<Mark>,
}
  claim stand_for(@references, @predictions, @input)

pub spec fn Marked.new(input: Input, references: [Mark], predictions: [Mark]) -> Marked {
  require stand_for(references, predictions, input)

  Marked { input, references, predictions }
}

// Whether these are the marks of an input's ranges, and two on different sides have the same layer
// just when their labels share one.
pub spec fn stand_for(references: [Mark], predictions: [Mark], input: Input) -> Bool {
  are_marks_of(references, input.references, input.ignore)
    and are_marks_of(predictions, input.predictions, input.ignore)
    and every a in references {
      every b in predictions { (a.layer == b.layer) == input.layers.join(a.label, b.label) }
    }
}

// With the sides swapped, a lemma about the references is one about the predictions.
pub spec fn Marked.swapped(self) -> Marked {
  Marked {
    input: Input { ..@input, references: @input.predictions, predictions: @input.references },
    references: @predictions,
    predictions: @references,
  }
}

pub proof fn labels_and_edges_are_the_same(marked: Marked) {
  spec input = marked.input

  claim marked.references.map(mark => mark.label) == input.references.map(span => span.label)
  claim marked.references.map(mark => mark.start) == input.starts_once_cut(input.references)
  claim marked.references.map(mark => mark.end) == input.ends_once_cut(input.references)
  claim marked.predictions.map(mark => mark.label) == input.predictions.map(span => span.label)
  claim marked.predictions.map(mark => mark.start) == input.starts_once_cut(input.predictions)
  claim marked.predictions.map(mark => mark.end) == input.ends_once_cut(input.predictions)
}

proof fn pair_measures_the_same(marked: Marked, i: Int, j: Int) {
  require 0 <= i < marked.references.size, 0 <= j < marked.predictions.size

  spec a = marked.references[i]
  spec b = marked.predictions[j]
  spec this = marked.input.references[i]
  spec that = marked.input.predictions[j]

  claim overlap(a, b) == marked.input.shared_units(this, that)
  claim b.start - a.start == marked.input.shift(this.start, that.start)
  claim b.end - a.end == marked.input.shift(this.end, that.end)
  claim if overlap(a, b) > 0 {
    a.end - a.start + b.end - b.start - overlap(a, b) == marked.input.covered_units(this, that)
  }
}

pub proof fn pairs_measure_the_same(marked: Marked) {
  claim every i, this in marked.input.references {
    every j, that in marked.input.predictions {
      (a, b) = (marked.references[i], marked.predictions[j])
      overlap(a, b) == marked.input.shared_units(this, that)
        and b.start - a.start == marked.input.shift(this.start, that.start)
        and b.end - a.end == marked.input.shift(this.end, that.end)
    }
  } by {
    pair_measures_the_same(marked, i, j)
  }
}

proof fn totals_are_the_same(marked: Marked, partners: [Size?]) {
  decreases partners.size
  claim total_overlap(marked.references, marked.predictions, partners)
    == marked.input.total_shared(partners)

  if partners.size > 0 {
    pairs_measure_the_same(marked)
    totals_are_the_same(marked, partners[..partners.size - 1])
  }
}

pub proof fn best_pairing_shares_most(marked: Marked, partners: [Size?]) {
  require is_best(marked.references, marked.predictions, partners)
  claim marked.input.shares_most(partners)

  prove every other: List<Size?> {
    total_overlap(marked.references, marked.predictions, other) == marked.input.total_shared(other)
  } by {
    totals_are_the_same(marked, other)
  }
}

// Cutting keeps positions in order, so it can be done before or after ranges are intersected.
pub proof fn leftovers_measure_the_same(marked: Marked, partners: [Size?]) {
  spec input = marked.input

  claim every i, span in input.references {
    mark = marked.references[i]
    amounts_beyond(mark, marked.predictions, partners, marked.references)
        == input.units_beyond(span, input.predictions, partners, input.references)
      and max(mark.end - mark.start, 0) == kept_units(input.ignore, span.start, span.end)
  }

  prove every from: Int {
    every to: Int {
      position_once_cut(input.ignore, to) - position_once_cut(input.ignore, from)
        == input.shift(from, to)
    }
  }
}

pub proof fn shares_measure_the_same(marked: Marked, outcomes: [ReferenceOutcome]) {
  spec input = marked.input

  require outcomes.size == marked.references.size
  require every i, outcome in outcomes {
    if outcome is :paired(j, _) {
      j < marked.predictions.size and overlap(marked.references[i], marked.predictions[j]) > 0
    }
  }

  claim shortfalls(marked.references, marked.predictions, outcomes, input.least_share)
    == input.shortfalls(outcomes)

  prove every i, outcome in outcomes {
    if outcome is :paired(j, _) {
      (this, that) = (input.references[i], input.predictions[j])
      is_below_share(marked.references[i], marked.predictions[j], input.least_share)
        == (100 * input.shared_units(this, that)
          < input.least_share * input.covered_units(this, that))
    }
  } by {
    if outcome is :paired(j, _) { pair_measures_the_same(marked, i, j) }
  }
}

// Each reference is a rival of the one at `i`, for the prediction at `j`, just when its mark is.
proof fn rival_is_the_same(marked: Marked, i: Size, j: Size) {
  spec input = marked.input

  require i < marked.references.size, j < marked.predictions.size

  claim every k, span in input.references {
    every standing: Standing {
      is_rival(marked.references[k], standing, marked.references[i], marked.predictions[j])
        == (standing is not :ignored
          and input.is_rival(
            span,
            standing is :left_over,
            input.references[i],
            input.predictions[j],
          ))
    }
  } by {
    pair_measures_the_same(marked.swapped(), j, i)
    pair_measures_the_same(marked.swapped(), j, k)
    prove max(marked.references[k].end - marked.references[k].start, 0)
      == kept_units(input.ignore, span.start, span.end)
  }
}

proof fn pair_has_the_same_rivals(
  marked: Marked,
  of_references: [ReferenceOutcome],
  of_predictions: [PredictionOutcome],
  i: Size,
  j: Size,
) {
  spec reference_standings = of_references.map(standing_of_reference)
  spec prediction_standings = of_predictions.map(standing_of_prediction)

  require i < marked.references.size == of_references.size
  require j < marked.predictions.size == of_predictions.size

  claim has_rival_anywhere(i, marked.references, reference_standings, marked.predictions[j])
    == marked.input.has_rival_reference(i, j, of_references)
  claim has_rival_anywhere(j, marked.predictions, prediction_standings, marked.references[i])
    == marked.input.has_rival_prediction(i, j, of_predictions)

  rival_is_the_same(marked, i, j)
  rival_is_the_same(marked.swapped(), j, i)
}

pub proof fn rivals_are_the_same(
  marked: Marked,
  flags: [Bool],
  of_references: [ReferenceOutcome],
  of_predictions: [PredictionOutcome],
) {
  require are_rivalries(flags, marked.references, marked.predictions, of_references, of_predictions)
  claim flags == marked.input.rivalries(of_references, of_predictions)

  prove every i, outcome in of_references {
    flags[i]
      == (outcome is :paired(j, _)
        and (marked.input.has_rival_reference(i, j, of_references)
          or marked.input.has_rival_prediction(i, j, of_predictions)))
  } by {
    if outcome is :paired(j, _) and j < marked.predictions.size {
      pair_has_the_same_rivals(marked, of_references, of_predictions, i, j)
    }
  }
}
