// Each label's share of the results.
import ./columns { Column, cell, column_total, is_row_sum, outcomes_in }
import ./counts { Score }
import ./habits { Shifts }
import ./marks { Mark }
import ./outcomes { PredictionOutcome, ReferenceOutcome }
import ./rules { only_for }

// A range counts under its own label, so a wrongly labeled pair is a reference in one row and a
// prediction in another. Ranges that are ignored aren't counted.
pub data LabelRow {
  label: Text,
  references: ReferenceCounts = ReferenceCounts {},
  predictions: PredictionCounts = PredictionCounts {},
  starts: Shifts = Shifts {},
  ends: Shifts = Shifts {},

  // How many of the label's pairs with loose edges fell short of the least share.
  below_share: Size = 0,
} where below_share <= references.loose_edges

pub data ReferenceCounts {
  correct: Size = 0,
  loose_edges: Size = 0,
  wrong_label: Size = 0,
  wrong_label_and_edges: Size = 0,
  merged: Size = 0,
  missed: Size = 0,
}

pub data PredictionCounts {
  correct: Size = 0,
  loose_edges: Size = 0,
  wrong_label: Size = 0,
  wrong_label_and_edges: Size = 0,
  split: Size = 0,
  invented: Size = 0,
}

// Credits the label's pairs that have both edges within the tolerance.
pub fn LabelRow.strict(self) -> Score { @score(@references.correct) }

// Also credits its pairs with loose edges that reached the least share.
pub fn LabelRow.lenient(self) -> Score {
  @score(@references.correct + @references.loose_edges - @below_share)
}

fn LabelRow.score(self, hits: Int) -> Score {
  Score { hits, references: @references.total(), predictions: @predictions.total() }
}

internal fn LabelRow.add(edit self, other: LabelRow) {
  @references = @references.plus(other.references)
  @predictions = @predictions.plus(other.predictions)
  @starts = @starts.plus(other.starts)
  @ends = @ends.plus(other.ends)
  @below_share += other.below_share
}

pub fn ReferenceCounts.total(self) -> Int {
  @correct + @loose_edges + @wrong_label + @wrong_label_and_edges + @merged + @missed
}

fn ReferenceCounts.record(edit self, outcome: ReferenceOutcome) {
  match outcome {
    :paired(_, :correct) => @correct += 1
    :paired(_, :loose_edges) => @loose_edges += 1
    :paired(_, :wrong_label) => @wrong_label += 1
    :paired(_, :wrong_label_and_edges) => @wrong_label_and_edges += 1
    :merged(_) => @merged += 1
    :missed => @missed += 1
    :ignored => {}
  }
}

fn ReferenceCounts.plus(self, other: ReferenceCounts) -> ReferenceCounts {
  ReferenceCounts {
    correct: @correct + other.correct,
    loose_edges: @loose_edges + other.loose_edges,
    wrong_label: @wrong_label + other.wrong_label,
    wrong_label_and_edges: @wrong_label_and_edges + other.wrong_label_and_edges,
    merged: @merged + other.merged,
    missed: @missed + other.missed,
  }
}

pub fn PredictionCounts.total(self) -> Int {
  @correct + @loose_edges + @wrong_label + @wrong_label_and_edges + @split + @invented
}

fn PredictionCounts.record(edit self, outcome: PredictionOutcome) {
  match outcome {
    :paired(_, :correct) => @correct += 1
    :paired(_, :loose_edges) => @loose_edges += 1
    :paired(_, :wrong_label) => @wrong_label += 1
    :paired(_, :wrong_label_and_edges) => @wrong_label_and_edges += 1
    :split(_) => @split += 1
    :invented => @invented += 1
    :ignored => {}
  }
}

fn PredictionCounts.plus(self, other: PredictionCounts) -> PredictionCounts {
  PredictionCounts {
    correct: @correct + other.correct,
    loose_edges: @loose_edges + other.loose_edges,
    wrong_label: @wrong_label + other.wrong_label,
    wrong_label_and_edges: @wrong_label_and_edges + other.wrong_label_and_edges,
    split: @split + other.split,
    invented: @invented + other.invented,
  }
}

// The rows, by their labels.
pub type Rows = Map<Text, LabelRow>

// Counts each label's ranges, and measures no edges.
pub fn of_outcomes(
  references: [Mark],
  predictions: [Mark],
  of_references: [ReferenceOutcome],
  of_predictions: [PredictionOutcome],
) -> Rows {
  proved require references.size == of_references.size and predictions.size == of_predictions.size

  spec reference_labels = references.map(mark => mark.label)
  spec prediction_labels = predictions.map(mark => mark.label)

  claim only_count_ranges(result)
  claim every column: Column {
    column_total(result.values(), column) == outcomes_in(column, of_references, of_predictions)
  }

  claim every label: Text {
    row = row_or_empty(result, label)
    row.references.are_of(only_for(label, reference_labels, of_references, :ignored))
      and row.predictions.are_of(only_for(label, prediction_labels, of_predictions, :ignored))
  }

  var rows = Rows()
  for i, outcome in of_references {
    invariant only_count_ranges(rows)
    invariant every column: Column {
      column_total(rows.values(), column) == outcomes_in(column, of_references[..i], [])
    }

    invariant every label: Text {
      row = row_or_empty(rows, label)
      row.references.are_of(only_for(label, reference_labels, of_references, :ignored)[..i])
        and row.predictions.are_of([])
    }

    if outcome is not :ignored {
      row_for(edit rows, references[i].label).references.record(outcome)
    }
  }

  for j, outcome in of_predictions {
    invariant only_count_ranges(rows)
    invariant every column: Column {
      column_total(rows.values(), column) == outcomes_in(column, of_references, of_predictions[..j])
    }

    invariant every label: Text {
      row = row_or_empty(rows, label)
      row.references.are_of(only_for(label, reference_labels, of_references, :ignored))
        and row.predictions.are_of(
          only_for(label, prediction_labels, of_predictions, :ignored)[..j]
        )
    }

    if outcome is not :ignored {
      row_for(edit rows, predictions[j].label).predictions.record(outcome)
    }
  }

  rows
}

pub fn add_all(edit rows: Rows, others: Rows) {
  proved require are_in_use(rows) and are_in_use(others)
  claim are_in_use(rows)
  claim every column: Column {
    column_total(rows.values(), column)
      == column_total((old rows).values(), column) + column_total(others.values(), column)
  }

  claim every label: Text {
    rows.has(label) == ((old rows).has(label) or others.has(label))
      and is_row_sum(
        row_or_empty(old rows, label),
        row_or_empty(others, label),
        row_or_empty(rows, label),
      )
  }

  for at in 0..others.size {
    invariant every column: Column {
      column_total(rows.values(), column)
        == column_total((old rows).values(), column) + column_total(others.values()[..at], column)
    }

    invariant every label: Text {
      if others.position(label) is some(position) and position < at {
        rows.has(label) and is_row_sum(row_or_empty(old rows, label), others[label], rows[label])
      } else {
        rows.get(label) == (old rows).get(label)
      }
    }

    add_row(edit rows, others.value_at(at))
  }
}

fn add_row(edit rows: Rows, row: LabelRow) {
  proved require are_in_use(rows) and row.has_ranges()
  claim are_in_use(rows)
  claim every column: Column {
    column_total(rows.values(), column)
      == column_total((old rows).values(), column) + cell(row, column)
  }

  claim rows.has(row.label) and is_row_sum(row_or_empty(old rows, row.label), row, rows[row.label])
  claim every other: Text {
    other == row.label or rows.get(other) == (old rows).get(other)
  }

  row_for(edit rows, row.label).add(row)
}

// A label's row, which is added if it has none yet.
fn row_for(edit rows: Rows, label: Str) -> edit LabelRow {
  rows.get_or_insert_by(label, () => LabelRow { label })
}

// The rest are terms for claims.

// Whether each row is kept under its own label, and counts at least one range.
pub spec fn are_in_use(rows: Rows) -> Bool {
  every label, row in rows { row.label == label and row.has_ranges() }
}

// Whether they're in use, and have no edges or shares measured yet.
pub spec fn only_count_ranges(rows: Rows) -> Bool {
  are_in_use(rows) and every _, row in rows {
    row.starts == Shifts {} and row.ends == Shifts {} and row.below_share == 0
  }
}

pub spec fn LabelRow.has_ranges(self) -> Bool {
  @references != ReferenceCounts {} or @predictions != PredictionCounts {}
}

pub spec fn row_or_empty(rows: Rows, label: Text) -> LabelRow {
  rows.get(label) else LabelRow { label: "" }
}

pub spec fn ReferenceCounts.are_of(self, outcomes: [ReferenceOutcome]) -> Bool {
  @correct == outcomes.count(each => each is :paired(_, :correct))
    and @loose_edges == outcomes.count(each => each is :paired(_, :loose_edges))
    and @wrong_label == outcomes.count(each => each is :paired(_, :wrong_label))
    and @wrong_label_and_edges == outcomes.count(each => each is :paired(_, :wrong_label_and_edges))
    and @merged == outcomes.count(each => each is :merged(_))
    and @missed == outcomes.count(each => each is :missed)
}

pub spec fn PredictionCounts.are_of(self, outcomes: [PredictionOutcome]) -> Bool {
  @correct == outcomes.count(each => each is :paired(_, :correct))
    and @loose_edges == outcomes.count(each => each is :paired(_, :loose_edges))
    and @wrong_label == outcomes.count(each => each is :paired(_, :wrong_label))
    and @wrong_label_and_edges == outcomes.count(each => each is :paired(_, :wrong_label_and_edges))
    and @split == outcomes.count(each => each is :split(_))
    and @invented == outcomes.count(each => each is :invented)
}
