// The results of any number of documents. A Tally holds only counts and sums, so adding two gives
// what one long document would have.
import ./counts { Counts, Score }
import ./marks { Mark }
import ./outcomes { PredictionOutcome, ReferenceOutcome }

pub type Tally {
  pub readonly counts: Counts = Counts {},

  // The pairs with a wrong label, by the reference's label and then the prediction's.
  confused: Map<(Text, Text), Int> = Map(),
}

// How many references with one label were paired with a prediction that has another.
pub data Confusion { reference: Text, prediction: Text, count: Int }

pub Tally is Equal

// The tally of no documents, to add others to.
pub fn Tally.new() -> Tally { Tally {} }

pub fn of_document(
  references: [Mark],
  predictions: [Mark],
  of_references: [ReferenceOutcome],
  of_predictions: [PredictionOutcome],
) -> Tally {
  var tally = Tally { counts: counts.of_outcomes(of_references, of_predictions) }
  for index, outcome in of_references {
    :paired(partner, fit) = outcome else continue
    if fit is :wrong_label | :wrong_label_and_edges {
      tally.confused.increment((references[index].label, predictions[partner].label))
    }
  }

  tally
}

// Adds another document's tally, or another total.
pub fn Tally.add(edit self, other: Tally) {
  @counts = @counts.plus(other.counts)
  for labels, count in other.confused { @confused.get_or_insert(labels, 0) += count }
}

// Credits the pairs that have the right label, and both edges within the tolerance.
pub fn Tally.strict(self) -> Score { @counts.score(@counts.correct) }

// Credits the pairs that have the right label, wherever their edges are.
pub fn Tally.lenient(self) -> Score { @counts.score(@counts.correct + @counts.loose_edges) }

// The table of confused labels, commonest first, and then in the order of their labels' bytes.
pub fn Tally.confusions(self) -> List<Confusion> {
  var rows = @confused.map((labels, count) => {
    Confusion { reference: labels.0, prediction: labels.1, count }
  })

  rows.sort_by(row => (-row.count, row.reference[..], row.prediction[..]))
  rows
}
