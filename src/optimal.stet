// Checks the solver's answer, so that the solver itself doesn't have to be trusted.
import ./marks { Mark, lists_all, overlap }

// For each mark of a side, the index of its partner on the other side.
pub data Pairing { of_references: List<Size?>, of_predictions: List<Size?> }

// Whether each mark that has a partner is that partner's partner.
pub spec fn points_back(these: [Size?], those: [Size?]) -> Bool {
  every i, partner in these {
    if partner is some(j) { j < those.size and those[j] is some(back) and back == i }
  }
}

// Whether this gives each reference at most one prediction, and none of those to two references.
pub spec fn is_one_to_one(partners: [Size?], reference_count: Int, prediction_count: Int) -> Bool {
  partners.size == reference_count and every i, partner in partners {
    if partner is some(j) {
      j < prediction_count and every k in 0..i { partners[k] != partner }
    }
  }
}

pub spec fn total_overlap(references: [Mark], predictions: [Mark], partners: [Size?]) -> Int {
  if partners.is_empty() { return 0 }
  i = partners.size - 1
  earlier = total_overlap(references, predictions, partners[..i])
  if partners[i] is some(j) and i < references.size and j < predictions.size {
    earlier + overlap(references[i], predictions[j])
  } else {
    earlier
  }
}

// Whether no way of pairing the marks has a greater total overlap than this one.
pub spec fn is_best(references: [Mark], predictions: [Mark], partners: [Size?]) -> Bool {
  every other: List<Size?> {
    if is_one_to_one(other, references.size, predictions.size) {
      total_overlap(references, predictions, other)
        <= total_overlap(references, predictions, partners)
    }
  }
}

pub fn Pairing.is_mutual(self) -> Bool {
  claim result
    == (points_back(@of_references, @of_predictions)
      and points_back(@of_predictions, @of_references))

  all_point_back(@of_references, @of_predictions)
    and all_point_back(@of_predictions, @of_references)
}

fn all_point_back(these: [Size?], those: [Size?]) -> Bool {
  claim result == points_back(these, those)

  for i, partner in these {
    j = partner else continue
    if j >= those.size or those[j] != i { return false }
  }

  true
}

// A price for each mark. If no overlap is more than its two marks' prices, no pairing's total is
// more than all the prices, so a pairing that reaches that sum is the best.
pub data Prices { of_references: List<i128>, of_predictions: List<i128> }

pub fn Prices.show_best(
  self,
  references: [Mark],
  predictions: [Mark],
  neighbors: [List<Size>],
  partners: [Size?],
) -> Bool {
  require @of_references.size == references.size, @of_predictions.size == predictions.size
  require neighbors.size == references.size, partners.size == references.size
  proved require every i, mark in references { lists_all(neighbors[i], mark, predictions) }
  claim if result { is_best(references, predictions, partners) }

  if @of_references.any(price => price < 0) or @of_predictions.any(price => price < 0) {
    return false
  }

  var total = i128(0)
  for i, mark in references {
    if neighbors[i].any(
      j => overlap(mark, predictions[j]) > @of_references[i] + @of_predictions[j]
    ) {
      return false
    }

    if partners[i] is some(j) { total += overlap(mark, predictions[j]) }
  }

  prove every other: List<Size?> {
    if is_one_to_one(other, references.size, predictions.size) {
      total_overlap(references, predictions, other) <= @of_references.sum() + @of_predictions.sum()
    }
  } by {
    prices_are_a_bound(references, predictions, other, @of_references, @of_predictions)
  }

  total == @of_references.sum() + @of_predictions.sum()
}

// The last pair is paid for by its two prices, and the pairs before it by the rest.
proof fn prices_are_a_bound(
  references: [Mark],
  predictions: [Mark],
  partners: [Size?],
  row_prices: [i128],
  column_prices: [i128],
) {
  require partners.size <= references.size, column_prices.size == predictions.size
  require is_one_to_one(partners, row_prices.size, predictions.size)
  require row_prices.all(price => price >= 0), column_prices.all(price => price >= 0)
  require every i, partner in partners {
    if partner is some(j) {
      overlap(references[i], predictions[j]) <= row_prices[i] + column_prices[j]
    }
  }

  decreases partners.size
  claim total_overlap(references, predictions, partners) <= row_prices.sum() + column_prices.sum()

  if partners.size > 0 {
    last = partners.size - 1
    rest = if partners[last] is some(j) { column_prices.with_item_at(j, 0) } else { column_prices }
    prices_are_a_bound(references, predictions, partners[..last], row_prices[..last], rest)
  }
}
