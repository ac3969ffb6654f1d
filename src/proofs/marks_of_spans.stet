// Why measuring marks gives the same answers as counting the units of their spans.
import ../../stretches { Span }
import ../ignored { Region, kept_units, position_once_cut }
import ../marks { Mark, overlap }
import ../optimal { is_best, total_overlap }
import ../outcomes { amounts_beyond }
import ../rules { shared_units, shares_most, shift, total_shared, units_beyond }

pub spec fn is_mark_of(mark: Mark, span: Span, ignore: [Region]) -> Bool {
  mark.start == position_once_cut(ignore, span.start)
    and mark.end == position_once_cut(ignore, span.end)
    and mark.label == span.label
}

pub spec fn are_marks_of(marks: [Mark], spans: [Span], ignore: [Region]) -> Bool {
  marks.size == spans.size and every i, span in spans { is_mark_of(marks[i], span, ignore) }
}

proof fn pair_measures_the_same(a: Mark, b: Mark, this: Span, that: Span, ignore: [Region]) {
  require is_mark_of(a, this, ignore), is_mark_of(b, that, ignore)
  claim overlap(a, b) == shared_units(this, that, ignore)
  claim b.start - a.start == shift(this.start, that.start, ignore)
  claim b.end - a.end == shift(this.end, that.end, ignore)
}

pub proof fn pairs_measure_the_same(
  expected: [Mark],
  found: [Mark],
  references: [Span],
  predictions: [Span],
  ignore: [Region],
) {
  require are_marks_of(expected, references, ignore), are_marks_of(found, predictions, ignore)
  claim every i, this in references {
    every j, that in predictions {
      overlap(expected[i], found[j]) == shared_units(this, that, ignore)
        and found[j].start - expected[i].start == shift(this.start, that.start, ignore)
        and found[j].end - expected[i].end == shift(this.end, that.end, ignore)
    }
  } by {
    pair_measures_the_same(expected[i], found[j], this, that, ignore)
  }
}

proof fn totals_are_the_same(
  expected: [Mark],
  found: [Mark],
  references: [Span],
  predictions: [Span],
  ignore: [Region],
  partners: [Size?],
) {
  require are_marks_of(expected, references, ignore), are_marks_of(found, predictions, ignore)
  decreases partners.size
  claim total_overlap(expected, found, partners)
    == total_shared(references, predictions, ignore, partners)

  if partners.size > 0 {
    pairs_measure_the_same(expected, found, references, predictions, ignore)
    totals_are_the_same(
      expected,
      found,
      references,
      predictions,
      ignore,
      partners[..partners.size - 1],
    )
  }
}

pub proof fn best_pairing_shares_most(
  expected: [Mark],
  found: [Mark],
  references: [Span],
  predictions: [Span],
  ignore: [Region],
  partners: [Size?],
) {
  require are_marks_of(expected, references, ignore), are_marks_of(found, predictions, ignore)
  require is_best(expected, found, partners)
  claim shares_most(references, predictions, ignore, partners)

  prove every other: List<Size?> {
    total_overlap(expected, found, other) == total_shared(references, predictions, ignore, other)
  } by {
    totals_are_the_same(expected, found, references, predictions, ignore, other)
  }
}

// Cutting keeps positions in order, so it can be done before or after ranges are intersected.
pub proof fn leftovers_measure_the_same(
  own_marks: [Mark],
  other_marks: [Mark],
  own: [Span],
  others: [Span],
  ignore: [Region],
  partners: [Size?],
) {
  require are_marks_of(own_marks, own, ignore), are_marks_of(other_marks, others, ignore)
  claim every i, span in own {
    amounts_beyond(own_marks[i], other_marks, partners, own_marks)
        == units_beyond(span, others, partners, own, ignore)
      and max(own_marks[i].end - own_marks[i].start, 0) == kept_units(ignore, span.start, span.end)
  }

  prove every from: Int {
    every to: Int {
      position_once_cut(ignore, to) - position_once_cut(ignore, from) == shift(from, to, ignore)
    }
  }
}
