// Each label's share of the results.
import ./counts { Score }
import ./habits { Shifts }
import ./marks { Mark }
import ./outcomes { PredictionOutcome, ReferenceOutcome }

// A range counts under its own label, so a wrongly labeled pair is a reference in one row and a
// prediction in another. Ranges that are ignored aren't counted.
pub data LabelRow {
  label: Text,
  references: ReferenceCounts = ReferenceCounts {},
  predictions: PredictionCounts = PredictionCounts {},
  starts: Shifts = Shifts {},
  ends: Shifts = Shifts {},
}

pub data ReferenceCounts {
  correct: Size = 0,
  loose_edges: Size = 0,
  wrong_label: Size = 0,
  wrong_label_and_edges: Size = 0,
  merged: Size = 0,
  missed: Size = 0,
}

pub data PredictionCounts {
  correct: Size = 0,
  loose_edges: Size = 0,
  wrong_label: Size = 0,
  wrong_label_and_edges: Size = 0,
  split: Size = 0,
  invented: Size = 0,
}

// Credits the label's pairs that have both edges within the tolerance.
pub fn LabelRow.strict(self) -> Score { @score(@references.correct) }

// Credits the label's pairs, wherever their edges are.
pub fn LabelRow.lenient(self) -> Score { @score(@references.correct + @references.loose_edges) }

fn LabelRow.score(self, hits: Int) -> Score {
  Score { hits, references: @references.total(), predictions: @predictions.total() }
}

internal fn LabelRow.add(edit self, other: LabelRow) {
  @references = @references.plus(other.references)
  @predictions = @predictions.plus(other.predictions)
  @starts = @starts.plus(other.starts)
  @ends = @ends.plus(other.ends)
}

pub fn ReferenceCounts.total(self) -> Int {
  @correct + @loose_edges + @wrong_label + @wrong_label_and_edges + @merged + @missed
}

fn ReferenceCounts.record(edit self, outcome: ReferenceOutcome) {
  match outcome {
    :paired(_, :correct) => @correct += 1
    :paired(_, :loose_edges) => @loose_edges += 1
    :paired(_, :wrong_label) => @wrong_label += 1
    :paired(_, :wrong_label_and_edges) => @wrong_label_and_edges += 1
    :merged(_) => @merged += 1
    :missed => @missed += 1
    :ignored => {}
  }
}

fn ReferenceCounts.plus(self, other: ReferenceCounts) -> ReferenceCounts {
  ReferenceCounts {
    correct: @correct + other.correct,
    loose_edges: @loose_edges + other.loose_edges,
    wrong_label: @wrong_label + other.wrong_label,
    wrong_label_and_edges: @wrong_label_and_edges + other.wrong_label_and_edges,
    merged: @merged + other.merged,
    missed: @missed + other.missed,
  }
}

pub fn PredictionCounts.total(self) -> Int {
  @correct + @loose_edges + @wrong_label + @wrong_label_and_edges + @split + @invented
}

fn PredictionCounts.record(edit self, outcome: PredictionOutcome) {
  match outcome {
    :paired(_, :correct) => @correct += 1
    :paired(_, :loose_edges) => @loose_edges += 1
    :paired(_, :wrong_label) => @wrong_label += 1
    :paired(_, :wrong_label_and_edges) => @wrong_label_and_edges += 1
    :split(_) => @split += 1
    :invented => @invented += 1
    :ignored => {}
  }
}

fn PredictionCounts.plus(self, other: PredictionCounts) -> PredictionCounts {
  PredictionCounts {
    correct: @correct + other.correct,
    loose_edges: @loose_edges + other.loose_edges,
    wrong_label: @wrong_label + other.wrong_label,
    wrong_label_and_edges: @wrong_label_and_edges + other.wrong_label_and_edges,
    split: @split + other.split,
    invented: @invented + other.invented,
  }
}

// The rows, by their labels.
pub type Rows = Map<Text, LabelRow>

// Counts each label's ranges, and measures no edges.
pub fn of_outcomes(
  references: [Mark],
  predictions: [Mark],
  of_references: [ReferenceOutcome],
  of_predictions: [PredictionOutcome],
) -> Rows {
  var rows = Rows()
  for i, outcome in of_references {
    if outcome is not :ignored {
      row_for(edit rows, references[i].label).references.record(outcome)
    }
  }

  for j, outcome in of_predictions {
    if outcome is not :ignored {
      row_for(edit rows, predictions[j].label).predictions.record(outcome)
    }
  }

  rows
}

// A label's row, which is added if it has none yet.
pub fn row_for(edit rows: Rows, label: Str) -> edit LabelRow {
  rows.get_or_insert_by(label, () => LabelRow { label })
}
