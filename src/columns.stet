// Terms for claims about the labels' rows. They treat the rows as a table with a column for each of
// a row's numbers, so that a claim can speak of every column, and needn't list the fields.
import ./counts { Counts }
import ./habits { Shifts }
import ./label_rows { LabelRow }
import ./outcomes { PredictionOutcome, ReferenceOutcome }
import ./pairing { Fit }

pub spec type Column =
  | paired_references(Fit)
  | merged
  | missed
  | paired_predictions(Fit)
  | split
  | invented
  | starts(ShiftColumn)
  | ends(ShiftColumn)
  | below_share

pub spec type ShiftColumn = early | exact | late | total

pub spec fn cell(row: LabelRow, column: Column) -> Int {
  match column {
    :paired_references(:correct) => row.references.correct
    :paired_references(:loose_edges) => row.references.loose_edges
    :paired_references(:wrong_label) => row.references.wrong_label
    :paired_references(:wrong_label_and_edges) => row.references.wrong_label_and_edges
    :merged => row.references.merged
    :missed => row.references.missed
    :paired_predictions(:correct) => row.predictions.correct
    :paired_predictions(:loose_edges) => row.predictions.loose_edges
    :paired_predictions(:wrong_label) => row.predictions.wrong_label
    :paired_predictions(:wrong_label_and_edges) => row.predictions.wrong_label_and_edges
    :split => row.predictions.split
    :invented => row.predictions.invented
    :starts(which) => shift_cell(row.starts, which)
    :ends(which) => shift_cell(row.ends, which)
    :below_share => row.below_share
  }
}

pub spec fn shift_cell(shifts: Shifts, column: ShiftColumn) -> Int {
  match column {
    :early => shifts.early
    :exact => shifts.exact
    :late => shifts.late
    :total => shifts.total
  }
}

pub spec fn column_total(rows: [LabelRow], column: Column) -> Int {
  rows.sum(row => cell(row, column))
}

// Whether each cell of `sum` is that of `a` plus that of `b`.
pub spec fn is_row_sum(a: LabelRow, b: LabelRow, sum: LabelRow) -> Bool {
  every column: Column { cell(sum, column) == cell(a, column) + cell(b, column) }
}

// Whether the columns' totals are these numbers, which a tally keeps beside its rows. Each column
// is named, since a caller's proof about one field of `Tally.rows` can't make use of an `every`.
pub spec fn have_totals(
  rows: [LabelRow],
  counts: Counts,
  starts: Shifts,
  ends: Shifts,
  below_share: Int,
) -> Bool {
  column_total(rows, :paired_references(:correct)) == counts.correct
    and column_total(rows, :paired_references(:loose_edges)) == counts.loose_edges
    and column_total(rows, :paired_references(:wrong_label)) == counts.wrong_label
    and column_total(rows, :paired_references(:wrong_label_and_edges))
      == counts.wrong_label_and_edges
    and column_total(rows, :merged) == counts.merged
    and column_total(rows, :missed) == counts.missed
    and column_total(rows, :paired_predictions(:correct)) == counts.correct
    and column_total(rows, :paired_predictions(:loose_edges)) == counts.loose_edges
    and column_total(rows, :paired_predictions(:wrong_label)) == counts.wrong_label
    and column_total(rows, :paired_predictions(:wrong_label_and_edges))
      == counts.wrong_label_and_edges
    and column_total(rows, :split) == counts.split
    and column_total(rows, :invented) == counts.invented
    and column_total(rows, :starts(:early)) == starts.early
    and column_total(rows, :starts(:exact)) == starts.exact
    and column_total(rows, :starts(:late)) == starts.late
    and column_total(rows, :starts(:total)) == starts.total
    and column_total(rows, :ends(:early)) == ends.early
    and column_total(rows, :ends(:exact)) == ends.exact
    and column_total(rows, :ends(:late)) == ends.late
    and column_total(rows, :ends(:total)) == ends.total
    and column_total(rows, :below_share) == below_share
}

// How many of these outcomes a column counts.
pub spec fn outcomes_in(
  column: Column,
  of_references: [ReferenceOutcome],
  of_predictions: [PredictionOutcome],
) -> Int {
  match column {
    :paired_references(fit) => of_references.count(each => each is :paired(_, how) and how == fit)
    :merged => of_references.count(each => each is :merged(_))
    :missed => of_references.count(each => each is :missed)
    :paired_predictions(fit) => of_predictions.count(each => each is :paired(_, how) and how == fit)
    :split => of_predictions.count(each => each is :split(_))
    :invented => of_predictions.count(each => each is :invented)
    :starts(_) | :ends(_) | :below_share => 0
  }
}

pub proof fn rows_match_counts(
  rows: [LabelRow],
  counts: Counts,
  of_references: [ReferenceOutcome],
  of_predictions: [PredictionOutcome],
) {
  require counts.are_of(of_references, of_predictions)
  require every column: Column {
    column_total(rows, column) == outcomes_in(column, of_references, of_predictions)
  }

  claim have_totals(rows, counts, Shifts {}, Shifts {}, 0)
}
