// The results of any number of documents. A Tally holds only counts and sums, so adding two gives
// what one long document would have.
import ./columns { column_total, have_totals }
import ./counts { Counts, Score }
import ./habits { Shifts }
import ./label_rows { LabelRow, Rows, are_in_use }
import ./macro_average { MacroAverage }
import ./marks { Mark, is_below_share, reaches_share, shifts }
import ./outcomes { PredictionOutcome, ReferenceOutcome, agree }
import ./rules { edge_shifts, has_rows_of, has_shortfalls_of, mistaken_labels, only_for }

pub type Tally {
  pub readonly counts: Counts = Counts {},

  // The edges of the pairs that have the right label, and no rival.
  pub readonly starts: Shifts = Shifts {},
  pub readonly ends: Shifts = Shifts {},

  // How many of the pairs with loose edges fell short of the least share.
  pub readonly below_share: Size = 0,

  // The pairs with a wrong label, by the reference's label and then the prediction's.
  confused: Map<(Text, Text), Int> = Map(),

  by_label: Rows = Map(),
}
  claim every _, count in @confused { count > 0 }
  claim are_in_use(@by_label)
  claim have_totals(@by_label.values(), @counts, @starts, @ends, @below_share)
  claim @below_share <= @counts.loose_edges

// How many references with one label were paired with a prediction that has another.
pub data Confusion { reference: Text, prediction: Text, count: Int }

pub Tally is Equal

// The tally of no documents, to add others to.
pub fn Tally.new() -> Tally { Tally {} }

// `has_rival` says, for each reference, whether it's in a pair that has one.
pub fn of_document(
  references: [Mark],
  predictions: [Mark],
  of_references: [ReferenceOutcome],
  of_predictions: [PredictionOutcome],
  has_rival: [Bool],
  least_share: Int,
) -> Tally {
  proved require agree(of_references, of_predictions)
  proved require references.size == of_references.size and predictions.size == of_predictions.size
  claim result.counts.are_of(of_references, of_predictions)
  claim result.counts.reference_count() == of_references.size
  claim result.counts.prediction_count() == of_predictions.size

  spec expected = references.map(mark => mark.label)
  spec found = predictions.map(mark => mark.label)
  spec mistaken = mistaken_labels(expected, found, of_references)
  spec starts = edge_shifts(
    references.map(mark => mark.start),
    predictions.map(mark => mark.start),
    of_references,
    has_rival,
  )
  spec ends = edge_shifts(
    references.map(mark => mark.end),
    predictions.map(mark => mark.end),
    of_references,
    has_rival,
  )
  claim every labels: (Text, Text) {
    result.times_confused(labels) == mistaken.count(each => each == some(labels))
  }

  claim result.starts.are_of(starts) and result.ends.are_of(ends)
  claim has_rows_of(result, expected, found, of_references, of_predictions, starts, ends)
  claim has_shortfalls_of(
    result,
    expected,
    shortfalls(references, predictions, of_references, least_share),
  )

  var tally = Tally {
    counts: counts.of_outcomes(of_references, of_predictions),
    by_label: label_rows.of_outcomes(references, predictions, of_references, of_predictions),
  }

  spec counted = tally.by_label
  for index, outcome in of_references {
    invariant every labels: (Text, Text) {
      tally.times_confused(labels) == mistaken[..index].count(each => each == some(labels))
    }

    invariant have_totals(
      tally.by_label.values(),
      tally.counts,
      tally.starts,
      tally.ends,
      tally.below_share,
    )
    invariant every label: Text { tally.row_or_empty(label).below_share == 0 }
    invariant tally.starts.are_of(starts[..index]) and tally.ends.are_of(ends[..index])
    invariant every label: Text {
      row = label_rows.row_or_empty(tally.by_label, label)
      row.references == label_rows.row_or_empty(counted, label).references
        and row.predictions == label_rows.row_or_empty(counted, label).predictions
        and row.starts.are_of(only_for(label, expected, starts, none)[..index])
        and row.ends.are_of(only_for(label, expected, ends, none)[..index])
    }

    prove every label: Text {
      only_for(label, expected, starts, none)[index]
          == (if references[index].label == label { starts[index] } else { none })
        and only_for(label, expected, ends, none)[index]
          == (if references[index].label == label { ends[index] } else { none })
    }

    :paired(partner, fit) = outcome else continue
    if fit is :wrong_label | :wrong_label_and_edges {
      tally.confused.increment((references[index].label, predictions[partner].label))
    } else if not has_rival[index] {
      (start, end) = shifts(references[index], predictions[partner])
      prove starts[index] == some(start) and ends[index] == some(end)
      tally.record_shifts(references[index].label, start, end)
    }
  }

  tally.record_shortfalls(references, predictions, of_references, least_share)
  tally
}

// A correct pair keeps its credit at any share, or the lenient score could be below the strict one.
fn Tally.record_shortfalls(
  edit self,
  references: [Mark],
  predictions: [Mark],
  outcomes: [ReferenceOutcome],
  least_share: Int,
) {
  spec expected = references.map(mark => mark.label)
  spec short = shortfalls(references, predictions, outcomes, least_share)

  proved require references.size == outcomes.size and has_shortfalls_of(self, expected, [])
  claim has_shortfalls_of(self, expected, short) and @differs_only_in_shortfalls(old self)

  for index, outcome in outcomes {
    invariant are_in_use(@by_label)
    invariant have_totals(@by_label.values(), @counts, @starts, @ends, @below_share)
    invariant @differs_only_in_shortfalls(old self)
    invariant @below_share == short[..index].count(is_short => is_short)
    invariant every label: Text {
      @row_or_empty(label).below_share
        == only_for(label, expected, short, false)[..index].count(is_short => is_short)
    }

    prove every label: Text {
      only_for(label, expected, short, false)[..index + 1].count(is_short => is_short)
        == only_for(label, expected, short, false)[..index].count(is_short => is_short)
          + Int(references[index].label == label and short[index])
    }

    :paired(partner, :loose_edges) = outcome else continue
    if not reaches_share(references[index], predictions[partner], least_share) {
      @below_share += 1
      @by_label[references[index].label].below_share += 1
    }
  }

  prove column_total(@by_label.values(), :below_share)
    <= column_total(@by_label.values(), :paired_references(:loose_edges))
}

fn Tally.record_shifts(edit self, label: Str, start: i128, end: i128) {
  claim @counts == old @counts and identical(@confused, old @confused)
  claim @below_share == old @below_share
  claim @starts.is_one_more(old @starts, start) and @ends.is_one_more(old @ends, end)
  claim every each: Text {
    (row, before) = (@row_or_empty(each), (old self).row_or_empty(each))
    row.references == before.references
      and row.predictions == before.predictions
      and row.below_share == before.below_share
      and if each == label {
        row.starts.is_one_more(before.starts, start) and row.ends.is_one_more(before.ends, end)
      } else {
        row == before
      }
  }

  @starts.record(start)
  @ends.record(end)
  edit row = @by_label[label]
  row.starts.record(start)
  row.ends.record(end)
}

// Adds another document's tally, or another total.
pub fn Tally.add(edit self, other: Tally) {
  claim every labels: (Text, Text) {
    @times_confused(labels) == (old self).times_confused(labels) + other.times_confused(labels)
  }

  @counts = @counts.plus(other.counts)
  @starts = @starts.plus(other.starts)
  @ends = @ends.plus(other.ends)
  @below_share += other.below_share
  for labels, count in other.confused { @confused.get_or_insert(labels, 0) += count }
  label_rows.add_all(edit @by_label, other.by_label)
}

// Credits the pairs that have the right label, and both edges within the tolerance.
pub fn Tally.strict(self) -> Score { @counts.score(@counts.correct) }

// Also credits the pairs with loose edges that reached the least share.
pub fn Tally.lenient(self) -> Score {
  @counts.score(@counts.correct + @counts.loose_edges - @below_share)
}

// A row for each label that has a range that isn't ignored, in the order of the labels' bytes.
pub fn Tally.rows(self) -> List<LabelRow> {
  claim every row in result { @row(row.label) == row }
  claim every label: Text {
    if @row(label) is some(row) { row.label == label and result.has(row) }
  }

  claim every j, row in result {
    every earlier in result[..j] { earlier.label < row.label }
  }

  claim have_totals(result, @counts, @starts, @ends, @below_share)

  var rows = @by_label.values()
  rows.sort_by(row => row.label[..])
  rows
}

// One label's row, or none if it has no ranges but ignored ones.
pub fn Tally.row(self, label: Str) -> LabelRow? {
  claim (result is not none) == @row_or_empty(label).has_ranges()
  claim if result is some(row) { row == @row_or_empty(label) }

  @by_label.get(label)
}

// The mean of the rows' strict figures, or none if there are no rows.
pub fn Tally.strict_macro(self) -> MacroAverage? {
  macro_average.of(@rows().map(row => row.strict()))
}

// The same for their lenient figures.
pub fn Tally.lenient_macro(self) -> MacroAverage? {
  macro_average.of(@rows().map(row => row.lenient()))
}

// The table of confused labels, commonest first, and then in the order of their labels' bytes.
pub fn Tally.confusions(self) -> List<Confusion> {
  claim every row in result {
    row.count > 0 and row.count == @times_confused((row.reference, row.prediction))
  }

  claim every labels: (Text, Text) {
    if @times_confused(labels) != 0 {
      any row in result { row.reference == labels.0 and row.prediction == labels.1 }
    }
  }

  claim every j, row in result {
    every earlier in result[..j] {
      earlier.count >= row.count
        and (earlier.reference != row.reference or earlier.prediction != row.prediction)
    }
  }

  var rows = @confused.map((labels, count) => {
    Confusion { reference: labels.0, prediction: labels.1, count }
  })

  rows.sort_by(row => (-row.count, row.reference[..], row.prediction[..]))
  rows
}

// How many references with the first label were paired with a prediction that has the second, if
// the two differ.
pub spec fn Tally.times_confused(self, labels: (Text, Text)) -> Int { @confused.get(labels) else 0 }

// A label's row, or one that counts nothing if it has none.
pub spec fn Tally.row_or_empty(self, label: Text) -> LabelRow {
  label_rows.row_or_empty(@by_label, label)
}

// Whether two tallies have the same counts, shifts and confusions, and so do their rows.
pub spec fn Tally.differs_only_in_shortfalls(self, other: Tally) -> Bool {
  @counts == other.counts
    and @starts == other.starts
    and @ends == other.ends
    and (every labels: (Text, Text) { @times_confused(labels) == other.times_confused(labels) })
    and every label: Text {
      (row, before) = (@row_or_empty(label), other.row_or_empty(label))
      row.references == before.references
        and row.predictions == before.predictions
        and row.starts == before.starts
        and row.ends == before.ends
    }
}

// For each reference, whether it's in a pair with loose edges that's below the least share.
pub spec fn shortfalls(
  references: [Mark],
  predictions: [Mark],
  outcomes: [ReferenceOutcome],
  least_share: Int,
) -> List<Bool> {
  range_list(0, outcomes.size).map(i => {
    outcomes.get(i) is some(:paired(j, :loose_edges))
      and 0 <= i < references.size
      and j < predictions.size
      and is_below_share(references[i], predictions[j], least_share)
  })
}
