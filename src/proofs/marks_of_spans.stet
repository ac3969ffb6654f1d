// Why measuring marks gives the same answers as counting the units of their spans.
import ../../stretches { Span }
import ../ignored { Region, kept_units, position_once_cut }
import ../layers { Layers }
import ../marks { Mark, is_below_share, overlap }
import ../optimal { is_best, total_overlap }
import ../outcomes { PredictionOutcome, ReferenceOutcome, amounts_beyond }
import ../rivals {
  Standing, are_rivalries, has_rival_anywhere, is_rival, standing_of_prediction,
  standing_of_reference,
}
import ../rules {
  Input, covered_units, shared_units, shares_most, shift, total_shared, units_beyond,
}
import ../tally { shortfalls }

pub spec fn is_mark_of(mark: Mark, span: Span, ignore: [Region]) -> Bool {
  mark.start == position_once_cut(ignore, span.start)
    and mark.end == position_once_cut(ignore, span.end)
    and mark.label == span.label
}

pub spec fn are_marks_of(marks: [Mark], spans: [Span], ignore: [Region]) -> Bool {
  marks.size == spans.size and every i, span in spans { is_mark_of(marks[i], span, ignore) }
}

// Whether two marks on different sides have the same layer just when their labels share one.
spec fn keep_to(these: [Mark], those: [Mark], layers: Layers) -> Bool {
  every a in these {
    every b in those { (a.layer == b.layer) == layers.join(a.label, b.label) }
  }
}

proof fn pair_measures_the_same(
  a: Mark,
  b: Mark,
  this: Span,
  that: Span,
  ignore: [Region],
  layers: Layers,
) {
  require is_mark_of(a, this, ignore), is_mark_of(b, that, ignore)
  require (a.layer == b.layer) == layers.join(a.label, b.label)
  claim overlap(a, b) == shared_units(this, that, ignore, layers)
  claim b.start - a.start == shift(this.start, that.start, ignore)
  claim b.end - a.end == shift(this.end, that.end, ignore)
}

pub proof fn pairs_measure_the_same(
  expected: [Mark],
  found: [Mark],
  references: [Span],
  predictions: [Span],
  ignore: [Region],
  layers: Layers,
) {
  require are_marks_of(expected, references, ignore), are_marks_of(found, predictions, ignore)
  require keep_to(expected, found, layers)
  claim every i, this in references {
    every j, that in predictions {
      overlap(expected[i], found[j]) == shared_units(this, that, ignore, layers)
        and found[j].start - expected[i].start == shift(this.start, that.start, ignore)
        and found[j].end - expected[i].end == shift(this.end, that.end, ignore)
    }
  } by {
    pair_measures_the_same(expected[i], found[j], this, that, ignore, layers)
  }
}

proof fn totals_are_the_same(
  expected: [Mark],
  found: [Mark],
  references: [Span],
  predictions: [Span],
  ignore: [Region],
  layers: Layers,
  partners: [Size?],
) {
  require are_marks_of(expected, references, ignore), are_marks_of(found, predictions, ignore)
  require keep_to(expected, found, layers)
  decreases partners.size
  claim total_overlap(expected, found, partners)
    == total_shared(references, predictions, ignore, layers, partners)

  if partners.size > 0 {
    pairs_measure_the_same(expected, found, references, predictions, ignore, layers)
    totals_are_the_same(
      expected,
      found,
      references,
      predictions,
      ignore,
      layers,
      partners[..partners.size - 1],
    )
  }
}

pub proof fn best_pairing_shares_most(
  expected: [Mark],
  found: [Mark],
  references: [Span],
  predictions: [Span],
  ignore: [Region],
  layers: Layers,
  partners: [Size?],
) {
  require are_marks_of(expected, references, ignore), are_marks_of(found, predictions, ignore)
  require keep_to(expected, found, layers)
  require is_best(expected, found, partners)
  claim shares_most(references, predictions, ignore, layers, partners)

  prove every other: List<Size?> {
    total_overlap(expected, found, other)
      == total_shared(references, predictions, ignore, layers, other)
  } by {
    totals_are_the_same(expected, found, references, predictions, ignore, layers, other)
  }
}

// Cutting keeps positions in order, so it can be done before or after ranges are intersected.
pub proof fn leftovers_measure_the_same(
  own_marks: [Mark],
  other_marks: [Mark],
  own: [Span],
  others: [Span],
  ignore: [Region],
  layers: Layers,
  partners: [Size?],
) {
  require are_marks_of(own_marks, own, ignore), are_marks_of(other_marks, others, ignore)
  require keep_to(own_marks, other_marks, layers)
  claim every i, span in own {
    amounts_beyond(own_marks[i], other_marks, partners, own_marks)
        == units_beyond(span, others, partners, own, ignore, layers)
      and max(own_marks[i].end - own_marks[i].start, 0) == kept_units(ignore, span.start, span.end)
  }

  prove every from: Int {
    every to: Int {
      position_once_cut(ignore, to) - position_once_cut(ignore, from) == shift(from, to, ignore)
    }
  }
}

proof fn pair_covers_the_same(a: Mark, b: Mark, this: Span, that: Span, ignore: [Region]) {
  require is_mark_of(a, this, ignore), is_mark_of(b, that, ignore), overlap(a, b) > 0
  claim a.end - a.start + b.end - b.start - overlap(a, b) == covered_units(this, that, ignore)
}

pub proof fn shares_measure_the_same(
  expected: [Mark],
  found: [Mark],
  input: Input,
  outcomes: [ReferenceOutcome],
) {
  require are_marks_of(expected, input.references, input.ignore)
  require are_marks_of(found, input.predictions, input.ignore)
  require keep_to(expected, found, input.layers), outcomes.size == expected.size
  require every i, outcome in outcomes {
    if outcome is :paired(j, _) { j < found.size and overlap(expected[i], found[j]) > 0 }
  }

  claim shortfalls(expected, found, outcomes, input.least_share) == input.shortfalls(outcomes)

  prove every i, outcome in outcomes {
    if outcome is :paired(j, _) {
      is_below_share(expected[i], found[j], input.least_share)
        == (100
            * shared_units(input.references[i], input.predictions[j], input.ignore, input.layers)
          < input.least_share
            * covered_units(input.references[i], input.predictions[j], input.ignore))
    }
  } by {
    if outcome is :paired(j, _) {
      pair_measures_the_same(
        expected[i],
        found[j],
        input.references[i],
        input.predictions[j],
        input.ignore,
        input.layers,
      )
      pair_covers_the_same(
        expected[i],
        found[j],
        input.references[i],
        input.predictions[j],
        input.ignore,
      )
    }
  }
}

proof fn rival_is_the_same(
  own_marks: [Mark],
  other_marks: [Mark],
  own: [Span],
  others: [Span],
  input: Input,
  i: Size,
  j: Size,
) {
  require are_marks_of(own_marks, own, input.ignore),
    are_marks_of(other_marks, others, input.ignore)
  require keep_to(other_marks, own_marks, input.layers), i < own.size, j < others.size
  claim every k, span in own {
    every standing: Standing {
      is_rival(own_marks[k], standing, own_marks[i], other_marks[j])
        == (standing is not :ignored
          and input.is_rival(span, standing is :left_over, own[i], others[j]))
    }
  } by {
    pair_measures_the_same(
      other_marks[j],
      own_marks[i],
      others[j],
      own[i],
      input.ignore,
      input.layers,
    )
    pair_measures_the_same(
      other_marks[j],
      own_marks[k],
      others[j],
      span,
      input.ignore,
      input.layers,
    )
    prove max(own_marks[k].end - own_marks[k].start, 0)
      == kept_units(input.ignore, span.start, span.end)
  }
}

proof fn pair_has_the_same_rivals(
  expected: [Mark],
  found: [Mark],
  input: Input,
  of_references: [ReferenceOutcome],
  of_predictions: [PredictionOutcome],
  i: Size,
  j: Size,
) {
  require are_marks_of(expected, input.references, input.ignore)
  require are_marks_of(found, input.predictions, input.ignore)
  require keep_to(expected, found, input.layers), keep_to(found, expected, input.layers)
  require i < expected.size == of_references.size, j < found.size == of_predictions.size
  claim has_rival_anywhere(i, expected, of_references.map(standing_of_reference), found[j])
    == input.has_rival_reference(i, j, of_references)
  claim has_rival_anywhere(j, found, of_predictions.map(standing_of_prediction), expected[i])
    == input.has_rival_prediction(i, j, of_predictions)

  rival_is_the_same(expected, found, input.references, input.predictions, input, i, j)
  rival_is_the_same(found, expected, input.predictions, input.references, input, j, i)
}

pub proof fn rivals_are_the_same(
  flags: [Bool],
  expected: [Mark],
  found: [Mark],
  input: Input,
  of_references: [ReferenceOutcome],
  of_predictions: [PredictionOutcome],
) {
  require are_marks_of(expected, input.references, input.ignore)
  require are_marks_of(found, input.predictions, input.ignore)
  require keep_to(expected, found, input.layers), keep_to(found, expected, input.layers)
  require are_rivalries(flags, expected, found, of_references, of_predictions)
  claim flags == input.rivalries(of_references, of_predictions)

  prove every i, outcome in of_references {
    flags[i]
      == (outcome is :paired(j, _)
        and (input.has_rival_reference(i, j, of_references)
          or input.has_rival_prediction(i, j, of_predictions)))
  } by {
    if outcome is :paired(j, _) and j < found.size {
      pair_has_the_same_rivals(expected, found, input, of_references, of_predictions, i, j)
    }
  }
}
