// The results of any number of documents. A Tally holds only counts and sums, so adding two gives
// what one long document would have.
import ./counts { Counts, Score }
import ./habits { Shifts }
import ./label_rows { LabelRow, Rows, row_for }
import ./macro_average { MacroAverage }
import ./marks { Mark, shifts }
import ./outcomes { PredictionOutcome, ReferenceOutcome, agree }
import ./rules { edge_shifts, mistaken_labels }

pub type Tally {
  pub readonly counts: Counts = Counts {},

  // The edges of the pairs that have the right label, and aren't part of a split or a merge.
  pub readonly starts: Shifts = Shifts {},
  pub readonly ends: Shifts = Shifts {},

  // The pairs with a wrong label, by the reference's label and then the prediction's.
  confused: Map<(Text, Text), Int> = Map(),

  by_label: Rows = Map(),
}
  claim every _, count in @confused { count > 0 }

// How many references with one label were paired with a prediction that has another.
pub data Confusion { reference: Text, prediction: Text, count: Int }

pub Tally is Equal

// The tally of no documents, to add others to.
pub fn Tally.new() -> Tally { Tally {} }

pub fn of_document(
  references: [Mark],
  predictions: [Mark],
  of_references: [ReferenceOutcome],
  of_predictions: [PredictionOutcome],
) -> Tally {
  proved require agree(of_references, of_predictions)
  claim result.counts.are_of(of_references, of_predictions)
  claim result.counts.reference_count() == of_references.size
  claim result.counts.prediction_count() == of_predictions.size

  spec mistaken = mistaken_labels(
    references.map(mark => mark.label),
    predictions.map(mark => mark.label),
    of_references,
  )
  spec starts = edge_shifts(
    references.map(mark => mark.start),
    predictions.map(mark => mark.start),
    of_references,
    of_predictions,
  )
  spec ends = edge_shifts(
    references.map(mark => mark.end),
    predictions.map(mark => mark.end),
    of_references,
    of_predictions,
  )
  claim every labels: (Text, Text) {
    result.times_confused(labels) == mistaken.count(each => each == some(labels))
  }

  claim result.starts.are_of(starts) and result.ends.are_of(ends)

  var tally = Tally {
    counts: counts.of_outcomes(of_references, of_predictions),
    by_label: label_rows.of_outcomes(references, predictions, of_references, of_predictions),
  }

  // The edge where a range was split or merged would pass for a very early or late one.
  var split_references = Set<Size>(), merging_predictions = Set<Size>()
  for at, outcome in of_predictions {
    invariant every i: Size {
      split_references.has(i) == of_predictions[..at].has(:split(i))
    }

    if outcome is :split(reference) { split_references.add(reference) }
  }

  for at, outcome in of_references {
    invariant every j: Size {
      merging_predictions.has(j) == of_references[..at].has(:merged(j))
    }

    if outcome is :merged(prediction) { merging_predictions.add(prediction) }
  }

  for index, outcome in of_references {
    invariant every labels: (Text, Text) {
      tally.times_confused(labels) == mistaken[..index].count(each => each == some(labels))
    }

    invariant tally.starts.are_of(starts[..index]) and tally.ends.are_of(ends[..index])

    :paired(partner, fit) = outcome else continue
    if fit is :wrong_label | :wrong_label_and_edges {
      tally.confused.increment((references[index].label, predictions[partner].label))
    } else if not split_references.has(index) and not merging_predictions.has(partner) {
      (start, end) = shifts(references[index], predictions[partner])
      tally.starts.record(start)
      tally.ends.record(end)
      edit row = tally.by_label[references[index].label]
      row.starts.record(start)
      row.ends.record(end)
    }
  }

  tally
}

// Adds another document's tally, or another total.
pub fn Tally.add(edit self, other: Tally) {
  claim every labels: (Text, Text) {
    @times_confused(labels) == (old self).times_confused(labels) + other.times_confused(labels)
  }

  @counts = @counts.plus(other.counts)
  @starts = @starts.plus(other.starts)
  @ends = @ends.plus(other.ends)
  for labels, count in other.confused { @confused.get_or_insert(labels, 0) += count }
  for label, row in other.by_label { row_for(edit @by_label, label).add(row) }
}

// Credits the pairs that have the right label, and both edges within the tolerance.
pub fn Tally.strict(self) -> Score { @counts.score(@counts.correct) }

// Credits the pairs that have the right label, wherever their edges are.
pub fn Tally.lenient(self) -> Score { @counts.score(@counts.correct + @counts.loose_edges) }

// A row for each label that has a range that isn't ignored, in the order of the labels' bytes.
pub fn Tally.rows(self) -> List<LabelRow> {
  var rows = @by_label.values()
  rows.sort_by(row => row.label[..])
  rows
}

// One label's row, or none if it has no ranges but ignored ones.
pub fn Tally.row(self, label: Str) -> LabelRow? { @by_label.get(label) }

// The mean of the rows' strict figures, or none if there are no rows.
pub fn Tally.strict_macro(self) -> MacroAverage? {
  macro_average.of(@rows().map(row => row.strict()))
}

// The same for their lenient figures.
pub fn Tally.lenient_macro(self) -> MacroAverage? {
  macro_average.of(@rows().map(row => row.lenient()))
}

// The table of confused labels, commonest first, and then in the order of their labels' bytes.
pub fn Tally.confusions(self) -> List<Confusion> {
  claim every row in result {
    row.count > 0 and row.count == @times_confused((row.reference, row.prediction))
  }

  claim every labels: (Text, Text) {
    if @times_confused(labels) != 0 {
      any row in result { row.reference == labels.0 and row.prediction == labels.1 }
    }
  }

  claim every j, row in result {
    every earlier in result[..j] {
      earlier.count >= row.count
        and (earlier.reference != row.reference or earlier.prediction != row.prediction)
    }
  }

  var rows = @confused.map((labels, count) => {
    Confusion { reference: labels.0, prediction: labels.1, count }
  })

  rows.sort_by(row => (-row.count, row.reference[..], row.prediction[..]))
  rows
}

// How many references with the first label were paired with a prediction that has the second, if
// the two differ.
pub spec fn Tally.times_confused(self, labels: (Text, Text)) -> Int { @confused.get(labels) else 0 }
