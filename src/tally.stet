// The results of any number of documents. A Tally holds only counts and sums, so adding two gives
// what one long document would have.
import ./counts { Counts, Score }
import ./outcomes { PredictionOutcome, ReferenceOutcome }

pub type Tally { pub readonly counts: Counts = Counts {} }

pub Tally is Equal

// The tally of no documents, to add others to.
pub fn Tally.new() -> Tally { Tally {} }

pub fn of_document(references: [ReferenceOutcome], predictions: [PredictionOutcome]) -> Tally {
  Tally { counts: counts.of_outcomes(references, predictions) }
}

// Adds another document's tally, or another total.
pub fn Tally.add(edit self, other: Tally) { @counts = @counts.plus(other.counts) }

// Credits the pairs that have the right label, and both edges within the tolerance.
pub fn Tally.strict(self) -> Score { @counts.score(@counts.correct) }

// Credits the pairs that have the right label, wherever their edges are.
pub fn Tally.lenient(self) -> Score { @counts.score(@counts.correct + @counts.loose_edges) }
