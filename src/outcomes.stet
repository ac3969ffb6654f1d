// Puts each range in its category, once the pairs are known.
import ./marks { Mark, Side, overlap }
import ./optimal { Pairing }
import ./pairing { Fit, fit }

// What became of a reference range. Each number is an index into the predictions.
pub type ReferenceOutcome =
  | paired(Size, Fit)
  | merged(Size)  // That prediction belongs to another reference, and ran on over this one.
  | missed
  | ignored

// What became of a predicted range. Each number is an index into the references.
pub type PredictionOutcome =
  | paired(Size, Fit)
  | split(Size)  // This is an extra piece of that reference, which has another prediction.
  | invented
  | ignored

pub fn of_references(
  references: Side,
  predictions: Side,
  pairs: Pairing,
  tolerance: Int,
) -> List<ReferenceOutcome> {
  neighbors = references.neighbors(predictions)
  List<ReferenceOutcome>.filled_by(references.marks.size, index => {
    mark = references.marks[index]
    if pairs.of_references[index] is some(partner) {
      return :paired(partner, fit(mark, predictions.marks[partner], tolerance))
    }

    if mark.is_excusable { return :ignored }
    other = absorber(mark, neighbors[index], tolerance, each => {
      (predictions.marks[each], partner_of(each, pairs.of_predictions, references))
    })

    if other is some(prediction) { :merged(prediction) } else { :missed }
  })
}

pub fn of_predictions(
  references: Side,
  predictions: Side,
  pairs: Pairing,
  tolerance: Int,
) -> List<PredictionOutcome> {
  neighbors = predictions.neighbors(references)
  List<PredictionOutcome>.filled_by(predictions.marks.size, index => {
    mark = predictions.marks[index]
    if pairs.of_predictions[index] is some(partner) {
      return :paired(partner, fit(references.marks[partner], mark, tolerance))
    }

    if mark.is_excusable { return :ignored }
    other = absorber(mark, neighbors[index], tolerance, each => {
      (references.marks[each], partner_of(each, pairs.of_references, predictions))
    })

    if other is some(reference) { :split(reference) } else { :invented }
  })
}

fn partner_of(neighbor: Size, partners: [Size?], side: Side) -> Mark {
  side.marks[
    partners[neighbor] else panic("a leftover would have been paired with a free neighbor")
  ]
}

// The neighbor that took in most of a leftover mark, if any did. Only the part that's beyond the
// neighbor's own partner counts, so a nested or repeated range isn't a merge or a split. Nor is a
// graze, where that part is within the tolerance and isn't the whole leftover.
fn absorber(
  leftover: Mark,
  neighbors: [Size],
  tolerance: Int,
  with_partner: fn(Size) -> (Mark, Mark),
) -> Size? {
  var best: Size? = none, most = i128(0)
  for index in neighbors {
    (neighbor, partner) = with_partner(index)
    common = Mark {
      ..leftover,
      start: max(leftover.start, neighbor.start),
      end: min(leftover.end, neighbor.end),
    }

    beyond = common.length() - overlap(common, partner)
    if beyond > most { (best, most) = (index, beyond) }
  }

  if most > tolerance or most == leftover.length() { best } else { none }
}
