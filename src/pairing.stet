// Pairs references with predictions, one to one, for the greatest total overlap.
import random
import ./assignment
import ./marks { Mark, Point, Side, list_overlaps, overlap, shifts }
import ./optimal { Pairing, Prices, is_best, points_back }
import ./weight { Weight }

// How a prediction compares with the reference that it's paired with.
pub type Fit = correct | loose_edges | wrong_label | wrong_label_and_edges

table fit_for(has_same_label: Bool, has_close_edges: Bool) -> Fit {
  true  | true  => :correct
  true  | false => :loose_edges
  false | true  => :wrong_label
  false | false => :wrong_label_and_edges
}

pub fn fit(reference: Mark, prediction: Mark, tolerance: Int) -> Fit {
  (start, end) = shifts(reference, prediction)
  fit_for(reference.label == prediction.label, start.abs() <= tolerance and end.abs() <= tolerance)
}

// `options` has each reference's neighbors, as `Side.neighbors` gives them.
pub fn pair(references: Side, predictions: Side, options: [List<Size>], tolerance: Int) -> Pairing {
  proved require list_overlaps(options, references.marks, predictions.marks)
  claim result.of_references.size == references.marks.size
  claim result.of_predictions.size == predictions.marks.size
  claim points_back(result.of_references, result.of_predictions)
  claim points_back(result.of_predictions, result.of_references)
  claim is_best(references.marks, predictions.marks, result.of_references)
  claim every i, partner in result.of_references {
    if partner is some(j) { overlap(references.marks[i], predictions.marks[j]) > 0 }
  }

  order = placing_order(references, predictions, options)
  solved = assignment.solve(order, options, predictions.marks.size, (row, column) => {
    weigh(references.marks[row], predictions.marks[column], tolerance)
  })

  pairs = Pairing { of_references: solved.column_of, of_predictions: solved.row_of }
  prices = Prices {
    of_references: solved.row_prices.map(price => price.overlap),
    of_predictions: solved.column_prices.map(price => price.overlap),
  }

  if not pairs.is_mutual() { panic("the solver pairs one to one") }
  if not prices.show_best(references.marks, predictions.marks, options, pairs.of_references) {
    panic("the solver finds the greatest total overlap")
  }

  pairs
}

fn weigh(reference: Mark, prediction: Mark, tolerance: Int) -> Weight {
  (start, end) = shifts(reference, prediction)
  Weight {
    overlap: overlap(reference, prediction),
    correct: Int(fit(reference, prediction, tolerance) == :correct),
    same_label: Int(reference.label == prediction.label),
    closeness: -start.abs() - end.abs(),
    excuses: -Int(reference.is_excusable) - Int(prediction.is_excusable),
  }
}

// The order in which the solver takes the references. Each cluster of overlapping marks is ordered
// by itself, so that how a tie falls doesn't depend on the rest of the document, or on other
// layers.
fn placing_order(references: Side, predictions: Side, options: [List<Size>]) -> List<Size> {
  var order = List<Size>(), cluster = List<Size>(), cluster_end: Point = (0, Int.min_value())
  for index in references.order {
    if options[index].is_empty() { continue }
    mark = references.marks[index]
    if mark.from() >= cluster_end {
      add_shuffled(cluster, edit order)
      cluster.clear()
    }

    cluster.push(index)
    cluster_end = max(cluster_end, mark.to())
    for other in options[index] {
      cluster_end = max(cluster_end, predictions.marks[other].to())
    }
  }

  add_shuffled(cluster, edit order)
  order
}

const block_size = 256

// In any regular order, some document has each search run back along a whole chain of overlaps, or
// through all of a long reference's. In a random one, few searches do. The seed is fixed, so ties
// always fall the same way, and neighbors stay in blocks, which is twice as fast on a long chain.
fn add_shuffled(items: [Size], edit order: List<Size>) {
  var rng = random.new(0)
  var blocks = items.chunks(block_size).map(block => copy block)
  rng.shuffle(edit blocks)
  for edit block in blocks {
    rng.shuffle(edit block)
    order.extend(block)
  }
}
