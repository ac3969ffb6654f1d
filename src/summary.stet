// A Tally as text for a person to read.
import unicode
import ./counts { Counts, Score }
import ./habits { Shifts }
import ./macro_average { MacroAverage }
import ./tally { Confusion, Tally }

pub fn of(tally: Tally) -> Text {
  var tables: List<Text> = [scores_table(tally), categories_table(tally.counts), edges_table(tally)]
  confusions = tally.confusions()
  if not confusions.is_empty() { tables.push(confusions_table(confusions)) }
  if labels_table(tally) is some(labels) { tables.push(labels) }
  tables.map(each => each.trim_end()).join("\n\n")
}

fn scores_table(tally: Tally) -> Text {
  unicode.format_table(
    [
      ["Scoring", "Precision", "Recall", "F1"],
      score_row("strict", tally.strict()),
      score_row("lenient", tally.lenient()),
    ],
    [:left, :right, :right, :right],
  )
}

fn score_row(name: Str, score: Score) -> List<Text> { [name] + score_cells(score) }

fn score_cells(score: Score) -> List<Text> {
  [number(score.precision(), 3), number(score.recall(), 3), number(score.f1(), 3)]
}

fn categories_table(counts: Counts) -> Text {
  unicode.format_table(
    [
      ["Category", "References", "Predictions"],
      pairs_row("correct", counts.correct),
      pairs_row("loose edges", counts.loose_edges),
      pairs_row("wrong label", counts.wrong_label),
      pairs_row("wrong label and edges", counts.wrong_label_and_edges),
      ["merged", "{counts.merged}"],
      ["missed", "{counts.missed}"],
      ["split", "", "{counts.split}"],
      ["invented", "", "{counts.invented}"],
      ["ignored", "{counts.ignored_references}", "{counts.ignored_predictions}"],
    ],
    [:left, :right, :right],
  )
}

fn pairs_row(name: Str, count: Int) -> List<Text> { [name, "{count}", "{count}"] }

fn edges_table(tally: Tally) -> Text {
  unicode.format_table(
    [
      ["Edge", "Early", "Exact", "Late", "Mean shift", "Habit"],
      edge_row("start", tally.starts),
      edge_row("end", tally.ends),
    ],
    [:left, :right, :right, :right, :right],
  )
}

fn edge_row(name: Str, shifts: Shifts) -> List<Text> {
  habit = shifts.habit()?.name else "none"
  [name, "{shifts.early}", "{shifts.exact}", "{shifts.late}", mean_shift(shifts), habit]
}

fn mean_shift(shifts: Shifts) -> Text {
  text = number(shifts.mean(), 2)
  if text == "-0.00" { "0.00" } else { text }
}

fn confusions_table(confusions: [Confusion]) -> Text {
  var rows: List<List<Text>> = [["Label", "Taken for", "Times"]]
  for each in confusions { rows.push([each.reference, each.prediction, "{each.count}"]) }
  unicode.format_table(rows, [:left, :left, :right])
}

// It's none if no label has a row.
fn labels_table(tally: Tally) -> Text? {
  averages = average_cells(try tally.strict_macro()) + average_cells(try tally.lenient_macro())
  var lines: List<List<Text>> = [
    [
      "Label", "References", "Predictions", "Strict P", "Strict R", "Strict F1", "Lenient P",
      "Lenient R", "Lenient F1",
    ],
  ]

  for row in tally.rows() {
    counts: List<Text> = [row.label, "{row.references.total()}", "{row.predictions.total()}"]
    lines.push(counts + score_cells(row.strict()) + score_cells(row.lenient()))
  }

  lines.push(["macro average", "", ""] + averages)
  unicode.format_table(lines, [
    :left,
    :right,
    :right,
    :right,
    :right,
    :right,
    :right,
    :right,
    :right,
  ])
}

fn average_cells(average: MacroAverage) -> List<Text> {
  [number(average.precision, 3), number(average.recall, 3), number(average.f1, 3)]
}

fn number(value: F64?, places: Int) -> Text { value.map(each => each.to_fixed(places)) else "n/a" }
