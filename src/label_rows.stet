// Each label's share of the results.
import ./counts { Counts, Score }
import ./habits { Shifts }
import ./marks { Mark }
import ./outcomes { PredictionOutcome, ReferenceOutcome }
import ./rules { only_for }

// A range counts under its own label, so a wrongly labeled pair is a reference in one row and a
// prediction in another. Ranges that are ignored aren't counted.
pub data LabelRow {
  label: Text,
  references: ReferenceCounts = ReferenceCounts {},
  predictions: PredictionCounts = PredictionCounts {},
  starts: Shifts = Shifts {},
  ends: Shifts = Shifts {},

  // How many of the label's pairs with loose edges fell short of the least share.
  below_share: Size = 0,
} where below_share <= references.loose_edges

pub data ReferenceCounts {
  correct: Size = 0,
  loose_edges: Size = 0,
  wrong_label: Size = 0,
  wrong_label_and_edges: Size = 0,
  merged: Size = 0,
  missed: Size = 0,
}

pub data PredictionCounts {
  correct: Size = 0,
  loose_edges: Size = 0,
  wrong_label: Size = 0,
  wrong_label_and_edges: Size = 0,
  split: Size = 0,
  invented: Size = 0,
}

// Credits the label's pairs that have both edges within the tolerance.
pub fn LabelRow.strict(self) -> Score { @score(@references.correct) }

// Also credits its pairs with loose edges that reached the least share.
pub fn LabelRow.lenient(self) -> Score {
  @score(@references.correct + @references.loose_edges - @below_share)
}

fn LabelRow.score(self, hits: Int) -> Score {
  Score { hits, references: @references.total(), predictions: @predictions.total() }
}

internal fn LabelRow.add(edit self, other: LabelRow) {
  @references = @references.plus(other.references)
  @predictions = @predictions.plus(other.predictions)
  @starts = @starts.plus(other.starts)
  @ends = @ends.plus(other.ends)
  @below_share += other.below_share
}

pub fn ReferenceCounts.total(self) -> Int {
  @correct + @loose_edges + @wrong_label + @wrong_label_and_edges + @merged + @missed
}

fn ReferenceCounts.record(edit self, outcome: ReferenceOutcome) {
  match outcome {
    :paired(_, :correct) => @correct += 1
    :paired(_, :loose_edges) => @loose_edges += 1
    :paired(_, :wrong_label) => @wrong_label += 1
    :paired(_, :wrong_label_and_edges) => @wrong_label_and_edges += 1
    :merged(_) => @merged += 1
    :missed => @missed += 1
    :ignored => {}
  }
}

fn ReferenceCounts.plus(self, other: ReferenceCounts) -> ReferenceCounts {
  ReferenceCounts {
    correct: @correct + other.correct,
    loose_edges: @loose_edges + other.loose_edges,
    wrong_label: @wrong_label + other.wrong_label,
    wrong_label_and_edges: @wrong_label_and_edges + other.wrong_label_and_edges,
    merged: @merged + other.merged,
    missed: @missed + other.missed,
  }
}

pub fn PredictionCounts.total(self) -> Int {
  @correct + @loose_edges + @wrong_label + @wrong_label_and_edges + @split + @invented
}

fn PredictionCounts.record(edit self, outcome: PredictionOutcome) {
  match outcome {
    :paired(_, :correct) => @correct += 1
    :paired(_, :loose_edges) => @loose_edges += 1
    :paired(_, :wrong_label) => @wrong_label += 1
    :paired(_, :wrong_label_and_edges) => @wrong_label_and_edges += 1
    :split(_) => @split += 1
    :invented => @invented += 1
    :ignored => {}
  }
}

fn PredictionCounts.plus(self, other: PredictionCounts) -> PredictionCounts {
  PredictionCounts {
    correct: @correct + other.correct,
    loose_edges: @loose_edges + other.loose_edges,
    wrong_label: @wrong_label + other.wrong_label,
    wrong_label_and_edges: @wrong_label_and_edges + other.wrong_label_and_edges,
    split: @split + other.split,
    invented: @invented + other.invented,
  }
}

// The rows, by their labels.
pub type Rows = Map<Text, LabelRow>

// Counts each label's ranges, and measures no edges.
pub fn of_outcomes(
  references: [Mark],
  predictions: [Mark],
  of_references: [ReferenceOutcome],
  of_predictions: [PredictionOutcome],
) -> Rows {
  proved require references.size == of_references.size and predictions.size == of_predictions.size

  spec expected = references.map(mark => mark.label)
  spec found = predictions.map(mark => mark.label)

  claim only_count_ranges(result)
  claim count_references(result.values(), of_references)
    and count_predictions(result.values(), of_predictions)
  claim every label: Text {
    row_or_empty(result, label).references
        .are_of(only_for(label, expected, of_references, :ignored))
      and row_or_empty(result, label).predictions
        .are_of(only_for(label, found, of_predictions, :ignored))
  }

  var rows = Rows()
  for i, outcome in of_references {
    invariant only_count_ranges(rows)
    invariant count_references(rows.values(), of_references[..i])
      and count_predictions(rows.values(), [])
    invariant every label: Text {
      row_or_empty(rows, label).references
          .are_of(only_for(label, expected, of_references, :ignored)[..i])
        and row_or_empty(rows, label).predictions.are_of([])
    }

    record_reference(edit rows, references[i].label, outcome)
  }

  for j, outcome in of_predictions {
    invariant only_count_ranges(rows)
    invariant count_references(rows.values(), of_references)
      and count_predictions(rows.values(), of_predictions[..j])
    invariant every label: Text {
      row_or_empty(rows, label).references
          .are_of(only_for(label, expected, of_references, :ignored))
        and row_or_empty(rows, label).predictions
          .are_of(only_for(label, found, of_predictions, :ignored)[..j])
    }

    record_prediction(edit rows, predictions[j].label, outcome)
  }

  rows
}

fn record_reference(edit rows: Rows, label: Str, outcome: ReferenceOutcome) {
  spec one = row_of_reference(outcome)

  proved require only_count_ranges(rows)
  claim only_count_ranges(rows) and add_up((old rows).values(), [one], rows.values())
  claim is_sum(row_or_empty(old rows, label), one, row_or_empty(rows, label))
  claim every other: Text { other == label or rows.get(other) == (old rows).get(other) }

  if outcome is not :ignored { row_for(edit rows, label).references.record(outcome) }
}

fn record_prediction(edit rows: Rows, label: Str, outcome: PredictionOutcome) {
  spec one = row_of_prediction(outcome)

  proved require only_count_ranges(rows)
  claim only_count_ranges(rows) and add_up((old rows).values(), [one], rows.values())
  claim is_sum(row_or_empty(old rows, label), one, row_or_empty(rows, label))
  claim every other: Text { other == label or rows.get(other) == (old rows).get(other) }

  if outcome is not :ignored { row_for(edit rows, label).predictions.record(outcome) }
}

pub fn add_all(edit rows: Rows, others: Rows) {
  proved require are_in_use(rows) and are_in_use(others)
  claim are_in_use(rows) and add_up((old rows).values(), others.values(), rows.values())
  claim every label: Text {
    rows.has(label) == ((old rows).has(label) or others.has(label))
      and is_sum(
        row_or_empty(old rows, label),
        row_or_empty(others, label),
        row_or_empty(rows, label),
      )
  }

  for at in 0..others.size {
    invariant are_in_use(rows) and add_up((old rows).values(), others.values()[..at], rows.values())
    invariant every label: Text {
      if others.position(label) is some(position) and position < at {
        rows.has(label) and is_sum(row_or_empty(old rows, label), others[label], rows[label])
      } else {
        rows.get(label) == (old rows).get(label)
      }
    }

    add_row(edit rows, others.value_at(at))
  }
}

fn add_row(edit rows: Rows, row: LabelRow) {
  proved require are_in_use(rows) and row.has_ranges()
  claim are_in_use(rows) and add_up((old rows).values(), [row], rows.values())
  claim rows.has(row.label) and is_sum(row_or_empty(old rows, row.label), row, rows[row.label])
  claim every other: Text {
    other == row.label or rows.get(other) == (old rows).get(other)
  }

  row_for(edit rows, row.label).add(row)
}

// A label's row, which is added if it has none yet.
fn row_for(edit rows: Rows, label: Str) -> edit LabelRow {
  rows.get_or_insert_by(label, () => LabelRow { label })
}

// The rest are terms for claims.

// Whether each row is kept under its own label, and counts at least one range.
pub spec fn are_in_use(rows: Rows) -> Bool {
  every label, row in rows { row.label == label and row.has_ranges() }
}

// Whether they're in use, and have no edges or shares measured yet.
pub spec fn only_count_ranges(rows: Rows) -> Bool {
  are_in_use(rows) and every _, row in rows {
    row.starts == Shifts {} and row.ends == Shifts {} and row.below_share == 0
  }
}

pub spec fn LabelRow.has_ranges(self) -> Bool {
  @references != ReferenceCounts {} or @predictions != PredictionCounts {}
}

pub spec fn row_or_empty(rows: Rows, label: Text) -> LabelRow {
  rows.get(label) else LabelRow { label: "" }
}

// A row that counts just one outcome.
spec fn row_of_reference(outcome: ReferenceOutcome) -> LabelRow {
  LabelRow {
    label: "",
    references: ReferenceCounts {
      correct: Int(outcome is :paired(_, :correct)),
      loose_edges: Int(outcome is :paired(_, :loose_edges)),
      wrong_label: Int(outcome is :paired(_, :wrong_label)),
      wrong_label_and_edges: Int(outcome is :paired(_, :wrong_label_and_edges)),
      merged: Int(outcome is :merged(_)),
      missed: Int(outcome is :missed),
    },
  }
}

spec fn row_of_prediction(outcome: PredictionOutcome) -> LabelRow {
  LabelRow {
    label: "",
    predictions: PredictionCounts {
      correct: Int(outcome is :paired(_, :correct)),
      loose_edges: Int(outcome is :paired(_, :loose_edges)),
      wrong_label: Int(outcome is :paired(_, :wrong_label)),
      wrong_label_and_edges: Int(outcome is :paired(_, :wrong_label_and_edges)),
      split: Int(outcome is :split(_)),
      invented: Int(outcome is :invented),
    },
  }
}

pub spec fn ReferenceCounts.are_of(self, outcomes: [ReferenceOutcome]) -> Bool {
  @correct == outcomes.count(each => each is :paired(_, :correct))
    and @loose_edges == outcomes.count(each => each is :paired(_, :loose_edges))
    and @wrong_label == outcomes.count(each => each is :paired(_, :wrong_label))
    and @wrong_label_and_edges == outcomes.count(each => each is :paired(_, :wrong_label_and_edges))
    and @merged == outcomes.count(each => each is :merged(_))
    and @missed == outcomes.count(each => each is :missed)
}

pub spec fn PredictionCounts.are_of(self, outcomes: [PredictionOutcome]) -> Bool {
  @correct == outcomes.count(each => each is :paired(_, :correct))
    and @loose_edges == outcomes.count(each => each is :paired(_, :loose_edges))
    and @wrong_label == outcomes.count(each => each is :paired(_, :wrong_label))
    and @wrong_label_and_edges == outcomes.count(each => each is :paired(_, :wrong_label_and_edges))
    and @split == outcomes.count(each => each is :split(_))
    and @invented == outcomes.count(each => each is :invented)
}

// Whether the rows together have as many references in each category as the outcomes do.
spec fn count_references(rows: [LabelRow], outcomes: [ReferenceOutcome]) -> Bool {
  rows.sum(row => row.references.correct) == outcomes.count(each => each is :paired(_, :correct))
    and rows.sum(row => row.references.loose_edges)
      == outcomes.count(each => each is :paired(_, :loose_edges))
    and rows.sum(row => row.references.wrong_label)
      == outcomes.count(each => each is :paired(_, :wrong_label))
    and rows.sum(row => row.references.wrong_label_and_edges)
      == outcomes.count(each => each is :paired(_, :wrong_label_and_edges))
    and rows.sum(row => row.references.merged) == outcomes.count(each => each is :merged(_))
    and rows.sum(row => row.references.missed) == outcomes.count(each => each is :missed)
}

// Whether the rows together have as many predictions in each category as the outcomes do.
spec fn count_predictions(rows: [LabelRow], outcomes: [PredictionOutcome]) -> Bool {
  rows.sum(row => row.predictions.correct) == outcomes.count(each => each is :paired(_, :correct))
    and rows.sum(row => row.predictions.loose_edges)
      == outcomes.count(each => each is :paired(_, :loose_edges))
    and rows.sum(row => row.predictions.wrong_label)
      == outcomes.count(each => each is :paired(_, :wrong_label))
    and rows.sum(row => row.predictions.wrong_label_and_edges)
      == outcomes.count(each => each is :paired(_, :wrong_label_and_edges))
    and rows.sum(row => row.predictions.split) == outcomes.count(each => each is :split(_))
    and rows.sum(row => row.predictions.invented) == outcomes.count(each => each is :invented)
}

pub spec fn add_up_to_counts(rows: [LabelRow], total: Counts) -> Bool {
  rows.sum(row => row.references.correct) == total.correct
    and rows.sum(row => row.references.loose_edges) == total.loose_edges
    and rows.sum(row => row.references.wrong_label) == total.wrong_label
    and rows.sum(row => row.references.wrong_label_and_edges) == total.wrong_label_and_edges
    and rows.sum(row => row.references.merged) == total.merged
    and rows.sum(row => row.references.missed) == total.missed
    and rows.sum(row => row.predictions.correct) == total.correct
    and rows.sum(row => row.predictions.loose_edges) == total.loose_edges
    and rows.sum(row => row.predictions.wrong_label) == total.wrong_label
    and rows.sum(row => row.predictions.wrong_label_and_edges) == total.wrong_label_and_edges
    and rows.sum(row => row.predictions.split) == total.split
    and rows.sum(row => row.predictions.invented) == total.invented
}

pub spec fn add_up_to_shifts(rows: [LabelRow], starts: Shifts, ends: Shifts) -> Bool {
  rows.sum(row => row.starts.early) == starts.early
    and rows.sum(row => row.starts.exact) == starts.exact
    and rows.sum(row => row.starts.late) == starts.late
    and rows.sum(row => row.starts.total) == starts.total
    and rows.sum(row => row.ends.early) == ends.early
    and rows.sum(row => row.ends.exact) == ends.exact
    and rows.sum(row => row.ends.late) == ends.late
    and rows.sum(row => row.ends.total) == ends.total
}

// Whether each number's total over the rows in `sum` is its total over `a` plus that over `b`.
spec fn add_up(a: [LabelRow], b: [LabelRow], sum: [LabelRow]) -> Bool {
  adds_up(a, b, sum, row => row.references.correct)
    and adds_up(a, b, sum, row => row.references.loose_edges)
    and adds_up(a, b, sum, row => row.references.wrong_label)
    and adds_up(a, b, sum, row => row.references.wrong_label_and_edges)
    and adds_up(a, b, sum, row => row.references.merged)
    and adds_up(a, b, sum, row => row.references.missed)
    and adds_up(a, b, sum, row => row.predictions.correct)
    and adds_up(a, b, sum, row => row.predictions.loose_edges)
    and adds_up(a, b, sum, row => row.predictions.wrong_label)
    and adds_up(a, b, sum, row => row.predictions.wrong_label_and_edges)
    and adds_up(a, b, sum, row => row.predictions.split)
    and adds_up(a, b, sum, row => row.predictions.invented)
    and adds_up(a, b, sum, row => row.starts.early)
    and adds_up(a, b, sum, row => row.starts.exact)
    and adds_up(a, b, sum, row => row.starts.late)
    and adds_up(a, b, sum, row => row.starts.total)
    and adds_up(a, b, sum, row => row.ends.early)
    and adds_up(a, b, sum, row => row.ends.exact)
    and adds_up(a, b, sum, row => row.ends.late)
    and adds_up(a, b, sum, row => row.ends.total)
    and adds_up(a, b, sum, row => row.below_share)
}

spec fn adds_up(
  a: [LabelRow],
  b: [LabelRow],
  sum: [LabelRow],
  number: fn(LabelRow) -> Int,
) -> Bool {
  sum.sum(number) == a.sum(number) + b.sum(number)
}

pub spec fn is_sum(a: LabelRow, b: LabelRow, sum: LabelRow) -> Bool {
  sum.references.correct == a.references.correct + b.references.correct
    and sum.references.loose_edges == a.references.loose_edges + b.references.loose_edges
    and sum.references.wrong_label == a.references.wrong_label + b.references.wrong_label
    and sum.references.wrong_label_and_edges
      == a.references.wrong_label_and_edges + b.references.wrong_label_and_edges
    and sum.references.merged == a.references.merged + b.references.merged
    and sum.references.missed == a.references.missed + b.references.missed
    and sum.predictions.correct == a.predictions.correct + b.predictions.correct
    and sum.predictions.loose_edges == a.predictions.loose_edges + b.predictions.loose_edges
    and sum.predictions.wrong_label == a.predictions.wrong_label + b.predictions.wrong_label
    and sum.predictions.wrong_label_and_edges
      == a.predictions.wrong_label_and_edges + b.predictions.wrong_label_and_edges
    and sum.predictions.split == a.predictions.split + b.predictions.split
    and sum.predictions.invented == a.predictions.invented + b.predictions.invented
    and sum.starts.early == a.starts.early + b.starts.early
    and sum.starts.exact == a.starts.exact + b.starts.exact
    and sum.starts.late == a.starts.late + b.starts.late
    and sum.starts.total == a.starts.total + b.starts.total
    and sum.ends.early == a.ends.early + b.ends.early
    and sum.ends.exact == a.ends.exact + b.ends.exact
    and sum.ends.late == a.ends.late + b.ends.late
    and sum.ends.total == a.ends.total + b.ends.total
    and sum.below_share == a.below_share + b.below_share
}
