// Puts each range in its category, once the pairs are known.
import ./marks { Mark, Neighbors, lists_all, lists_only, overlap }
import ./optimal { Pairing }
import ./pairing { Fit, fit }
import ./rules { is_absorber, merged_into, split_from }

// What became of a reference range. Each number is an index into the predictions.
pub type ReferenceOutcome =
  | paired(Size, Fit)
  | merged(Size)  // That prediction belongs to another reference, and ran on over this one.
  | missed
  | ignored

// What became of a predicted range. Each number is an index into the references.
pub type PredictionOutcome =
  | paired(Size, Fit)
  | split(Size)  // This is an extra piece of that reference, which has another prediction.
  | invented
  | ignored

pub fn of_references(
  references: [Mark],
  predictions: [Mark],
  neighbors: Neighbors,
  pairs: Pairing,
  tolerance: Int,
) -> List<ReferenceOutcome> {
  require pairs.of_references.size == references.size
  proved require neighbors.are_of(references, predictions)
  claim result.size == references.size
  claim every i, outcome in result {
    match outcome {
      :paired(j, how) => pairs.of_references[i] == j
        and j < predictions.size
        and how == fit(references[i], predictions[j], tolerance)
      else => pairs.of_references[i] is none and (outcome is :ignored) == references[i].is_excusable
    }
  }

  claim every i, mark in references {
    if result[i] is :merged(_) | :missed {
      is_absorber(
        merged_into(result[i]),
        amounts_beyond(mark, predictions, pairs.of_predictions, references),
        max(mark.end - mark.start, 0),
        tolerance,
      )
    }
  }

  List<ReferenceOutcome>.filled_by(references.size, index => {
    mark = references[index]
    if pairs.of_references[index] is some(partner) {
      return :paired(partner, fit(mark, predictions[partner], tolerance))
    }

    if mark.is_excusable { return :ignored }
    other = absorber(
      mark,
      neighbors.of_references[index],
      predictions,
      pairs.of_predictions,
      references,
      tolerance,
    )
    if other is some(prediction) { :merged(prediction) } else { :missed }
  })
}

pub fn of_predictions(
  references: [Mark],
  predictions: [Mark],
  neighbors: Neighbors,
  pairs: Pairing,
  tolerance: Int,
) -> List<PredictionOutcome> {
  require pairs.of_predictions.size == predictions.size
  proved require neighbors.are_of(references, predictions)
  claim result.size == predictions.size
  claim every j, outcome in result {
    match outcome {
      :paired(i, how) => pairs.of_predictions[j] == i
        and i < references.size
        and how == fit(references[i], predictions[j], tolerance)
      else =>
        pairs.of_predictions[j] is none and (outcome is :ignored) == predictions[j].is_excusable
    }
  }

  claim every j, mark in predictions {
    if result[j] is :split(_) | :invented {
      is_absorber(
        split_from(result[j]),
        amounts_beyond(mark, references, pairs.of_references, predictions),
        max(mark.end - mark.start, 0),
        tolerance,
      )
    }
  }

  List<PredictionOutcome>.filled_by(predictions.size, index => {
    mark = predictions[index]
    if pairs.of_predictions[index] is some(partner) {
      return :paired(partner, fit(references[partner], mark, tolerance))
    }

    if mark.is_excusable { return :ignored }
    other = absorber(
      mark,
      neighbors.of_predictions[index],
      references,
      pairs.of_references,
      predictions,
      tolerance,
    )
    if other is some(reference) { :split(reference) } else { :invented }
  })
}

// The neighbor that took in most of a leftover mark, if any did. Only the part that's beyond the
// neighbor's own partner counts, so a nested or repeated range isn't a merge or a split. Nor is a
// graze, where that part is within the tolerance and isn't the whole leftover.
fn absorber(
  leftover: Mark,
  neighbors: [Size],
  others: [Mark],
  partners: [Size?],
  own: [Mark],
  tolerance: Int,
) -> Size? {
  proved require lists_all(neighbors, leftover, others) and lists_only(neighbors, leftover, others)
  spec amounts = amounts_beyond(leftover, others, partners, own)
  claim is_absorber(result, amounts, max(leftover.end - leftover.start, 0), tolerance)

  var best: Size? = none, most = i128(0)
  for at, index in neighbors {
    invariant if best is some(j) { j < amounts.size and 0 < amounts[j] == most } else { most == 0 }
    invariant every j in neighbors[..at] { amounts[j] <= most }

    neighbor = others[index]
    partner =
      own[partners[index] else panic("a leftover would have been paired with a free neighbor")]
    common = Mark {
      ..partner,
      start: max(leftover.start, neighbor.start),
      end: min(leftover.end, neighbor.end),
    }

    beyond = common.length() - overlap(common, partner)
    if beyond > most { (best, most) = (index, beyond) }
  }

  if most > tolerance or most == leftover.length() { best } else { none }
}

// For each of the other side's marks, how much of a leftover it covers beyond its own partner.
pub spec fn amounts_beyond(
  leftover: Mark,
  others: [Mark],
  partners: [Size?],
  own: [Mark],
) -> List<Int> {
  claim result.size == others.size
  claim every j, other in others { 0 <= result[j] <= overlap(leftover, other) }

  range_list(0, others.size).map(j => {
    if 0 <= j < others.size
        and partners.get(j) is some(some(k))
        and k < own.size
        and others[j].layer == leftover.layer {
      start = max(leftover.start, others[j].start)
      end = min(leftover.end, others[j].end)
      max(end - start, 0) - max(min(end, own[k].end) - max(start, own[k].start), 0)
    } else {
      0
    }
  })
}

// Whether the two sides name the same pairs, with the same fits. Each range has one outcome, so
// then none is in two pairs.
pub spec fn agree(references: [ReferenceOutcome], predictions: [PredictionOutcome]) -> Bool {
  (every i, outcome in references {
    if outcome is :paired(j, how) {
      j < predictions.size and predictions[j] is :paired(back, same) and back == i and same == how
    }
  })
    and every j, outcome in predictions {
      if outcome is :paired(i, how) {
        i < references.size and references[i] is :paired(back, same) and back == j and same == how
      }
    }
}

pub proof fn sides_have_as_many_pairs(
  references: [ReferenceOutcome],
  predictions: [PredictionOutcome],
) {
  require agree(references, predictions)
  decreases references.size
  claim references.count(each => each is :paired(_, :correct))
    == predictions.count(each => each is :paired(_, :correct))
  claim references.count(each => each is :paired(_, :loose_edges))
    == predictions.count(each => each is :paired(_, :loose_edges))
  claim references.count(each => each is :paired(_, :wrong_label))
    == predictions.count(each => each is :paired(_, :wrong_label))
  claim references.count(each => each is :paired(_, :wrong_label_and_edges))
    == predictions.count(each => each is :paired(_, :wrong_label_and_edges))

  if references.size > 0 {
    last = references.size - 1
    rest = if references[last] is :paired(j, _) {
      predictions.with_item_at(j, :invented)
    } else {
      predictions
    }

    sides_have_as_many_pairs(references[..last], rest)
  }
}
