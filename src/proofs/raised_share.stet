// Why a higher least share only takes lenient hits away.
import ../../stretches { Report }
import ../label_rows { LabelRow }
import ../rules { Input, only_for }
import ../tally { Tally }

// Whether `after` has as many pairs below the share as `before` or more, in all and for each label.
pub spec fn has_no_fewer_shortfalls(before: Tally, after: Tally) -> Bool {
  before.below_share <= after.below_share and every label: Text {
    before.row_or_empty(label).below_share <= after.row_or_empty(label).below_share
  }
}

pub proof fn nothing_falls_short_of_zero(input: Input, report: Report) {
  require input.least_share == 0, input.has_right_shortfalls(report)
  claim report.tally.below_share == 0
  claim every label: Text { report.tally.row_or_empty(label).below_share == 0 }

  prove every is_short in input.shortfalls(report.references) { not is_short }
}

proof fn counts_keep_order(few: [Bool], many: [Bool]) {
  require few.size == many.size,
    every i, is_short in few {
      if is_short { many[i] }
    }

  claim few.count(is_short => is_short) <= many.count(is_short => is_short)
}

pub proof fn more_fall_short_of_more(input: Input, raised: Int, before: Report, after: Report) {
  spec higher = Input { ..input, least_share: raised }
  spec labels = input.references.map(span => span.label)
  spec few = input.shortfalls(before.references)
  spec many = higher.shortfalls(after.references)

  require input.least_share <= raised, before.references == after.references
  require input.has_right_shortfalls(before), higher.has_right_shortfalls(after)

  claim has_no_fewer_shortfalls(before.tally, after.tally)

  counts_keep_order(few, many)
  prove every label: Text {
    before.tally.row_or_empty(label).below_share <= after.tally.row_or_empty(label).below_share
  } by {
    counts_keep_order(only_for(label, labels, few, false), only_for(label, labels, many, false))
  }
}

// A tally follows from the outcomes and the rivals, and the least share has no say in who's a
// rival.
pub proof fn the_rest_is_unchanged(input: Input, raised: Int, before: Report, after: Report) {
  spec higher = Input { ..input, least_share: raised }

  require before.references == after.references, before.predictions == after.predictions
  require before.tally.counts == after.tally.counts
  require input.has_right_confusions(before), higher.has_right_confusions(after)
  require input.has_right_shifts(before), higher.has_right_shifts(after)
  require input.has_right_rows(before), higher.has_right_rows(after)

  claim before.tally.differs_only_in_shortfalls(after.tally)

  prove input.rivalries(before.references, before.predictions)
    == higher.rivalries(after.references, after.predictions)
}

spec fn are_sorted(rows: [LabelRow]) -> Bool {
  every j, row in rows {
    every earlier in rows[..j] { earlier.label < row.label }
  }
}

spec fn has_labels_of(rows: [LabelRow], others: [LabelRow]) -> Bool {
  every other in others {
    any row in rows { row.label == other.label }
  }
}

proof fn sorted_rows_line_up(a: [LabelRow], b: [LabelRow]) {
  require are_sorted(a), are_sorted(b), has_labels_of(a, b), has_labels_of(b, a)
  decreases a.size
  claim a.size == b.size and every i, row in a { row.label == b[i].label }

  if a.size > 0 { sorted_rows_line_up(a[..a.size - 1], b[..b.size - 1]) }
}

pub proof fn rows_line_up(a: Tally, b: Tally) {
  require a.differs_only_in_shortfalls(b)
  claim a.rows().size == b.rows().size
  claim every i, row in a.rows() {
    row == a.row_or_empty(row.label) and b.rows()[i] == b.row_or_empty(row.label)
  }

  sorted_rows_line_up(a.rows(), b.rows())
}
