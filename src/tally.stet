// The results of any number of documents. A Tally holds only counts and sums, so adding two gives
// what one long document would have.
part document_tally

import ./columns { column_total, have_totals }
import ./counts { Counts, Score }
import ./habits { Shifts }
import ./label_rows { LabelRow, Rows, are_in_use }
import ./macro_average { MacroAverage }
import ./marks { Mark, is_below_share, reaches_share, shifts }
import ./outcomes { PredictionOutcome, ReferenceOutcome, agree }
import ./rules { edge_shifts, has_rows_of, has_shortfalls_of, mistaken_labels, only_for }

pub type Tally {
  pub readonly counts: Counts = Counts {},

  // The edges of the pairs that have the right label, and no rival.
  pub readonly starts: Shifts = Shifts {},
  pub readonly ends: Shifts = Shifts {},

  // How many of the pairs with loose edges fell short of the least share.
  pub readonly below_share: Size = 0,

  // The pairs with a wrong label, by the reference's label and then the prediction's.
  confused: Map<(Text, Text), Int> = Map(),

  by_label: Rows = Map(),
}
  claim every _, count in @confused { count > 0 }
  claim are_in_use(@by_label)
  claim have_totals(@by_label.values(), @counts, @starts, @ends, @below_share)
  claim @below_share <= @counts.loose_edges

// How many references with one label were paired with a prediction that has another.
pub data Confusion { reference: Text, prediction: Text, count: Int }

pub Tally is Equal

// The tally of no documents, to add others to.
pub fn Tally.new() -> Tally { Tally {} }

// Adds another document's tally, or another total.
pub fn Tally.add(edit self, other: Tally) {
  claim every labels: (Text, Text) {
    @times_confused(labels) == (old self).times_confused(labels) + other.times_confused(labels)
  }

  @counts = @counts.plus(other.counts)
  @starts = @starts.plus(other.starts)
  @ends = @ends.plus(other.ends)
  @below_share += other.below_share
  for labels, count in other.confused { @confused.get_or_insert(labels, 0) += count }
  label_rows.add_all(edit @by_label, other.by_label)
}

// Credits the pairs that have the right label, and both edges within the tolerance.
pub fn Tally.strict(self) -> Score { @counts.score(@counts.correct) }

// Also credits the pairs with loose edges that reached the least share.
pub fn Tally.lenient(self) -> Score {
  @counts.score(@counts.correct + @counts.loose_edges - @below_share)
}

// A row for each label that has a range that isn't ignored, in the order of the labels' bytes.
pub fn Tally.rows(self) -> List<LabelRow> {
  claim every row in result { @row(row.label) == row }
  claim every label: Text {
    if @row(label) is some(row) { row.label == label and result.has(row) }
  }

  claim every j, row in result {
    every earlier in result[..j] { earlier.label < row.label }
  }

  claim have_totals(result, @counts, @starts, @ends, @below_share)

  var rows = @by_label.values()
  rows.sort_by(row => row.label[..])
  rows
}

// One label's row, or none if it has no ranges but ignored ones.
pub fn Tally.row(self, label: Str) -> LabelRow? {
  claim (result is not none) == @row_or_empty(label).has_ranges()
  claim if result is some(row) { row == @row_or_empty(label) }

  @by_label.get(label)
}

// The mean of the rows' strict figures, or none if there are no rows.
pub fn Tally.strict_macro(self) -> MacroAverage? {
  macro_average.of(@rows().map(row => row.strict()))
}

// The same for their lenient figures.
pub fn Tally.lenient_macro(self) -> MacroAverage? {
  macro_average.of(@rows().map(row => row.lenient()))
}

// The table of confused labels, commonest first, and then in the order of their labels' bytes.
pub fn Tally.confusions(self) -> List<Confusion> {
  claim every row in result {
    row.count > 0 and row.count == @times_confused((row.reference, row.prediction))
  }

  claim every labels: (Text, Text) {
    if @times_confused(labels) != 0 {
      any row in result { row.reference == labels.0 and row.prediction == labels.1 }
    }
  }

  claim every j, row in result {
    every earlier in result[..j] {
      earlier.count >= row.count
        and (earlier.reference != row.reference or earlier.prediction != row.prediction)
    }
  }

  var rows = @confused.map((labels, count) => {
    Confusion { reference: labels.0, prediction: labels.1, count }
  })

  rows.sort_by(row => (-row.count, row.reference[..], row.prediction[..]))
  rows
}

// How many references with the first label were paired with a prediction that has the second, if
// the two differ.
pub spec fn Tally.times_confused(self, labels: (Text, Text)) -> Int { @confused.get(labels) else 0 }

// A label's row, or one that counts nothing if it has none.
pub spec fn Tally.row_or_empty(self, label: Text) -> LabelRow {
  label_rows.row_or_empty(@by_label, label)
}

// Whether two tallies have the same counts, shifts and confusions, and so do their rows.
pub spec fn Tally.differs_only_in_shortfalls(self, other: Tally) -> Bool {
  @counts == other.counts
    and @starts == other.starts
    and @ends == other.ends
    and (every labels: (Text, Text) { @times_confused(labels) == other.times_confused(labels) })
    and every label: Text {
      (row, other_row) = (@row_or_empty(label), other.row_or_empty(label))
      row.references == other_row.references
        and row.predictions == other_row.predictions
        and row.starts == other_row.starts
        and row.ends == other_row.ends
    }
}
