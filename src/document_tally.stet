// How one document's Tally is built from its outcomes.
part of tally

// `has_rival` says, for each reference, whether it's in a pair that has one.
pub fn of_document(
  references: [Mark],
  predictions: [Mark],
  of_references: [ReferenceOutcome],
  of_predictions: [PredictionOutcome],
  has_rival: [Bool],
  least_share: Int,
) -> Tally {
  proved require agree(of_references, of_predictions)
  proved require references.size == of_references.size and predictions.size == of_predictions.size
  claim result.counts.are_of(of_references, of_predictions)
  claim result.counts.reference_count() == of_references.size
  claim result.counts.prediction_count() == of_predictions.size

  spec reference_labels = references.map(mark => mark.label)
  spec prediction_labels = predictions.map(mark => mark.label)
  spec mistaken = mistaken_labels(reference_labels, prediction_labels, of_references)
  spec starts = start_shifts(references, predictions, of_references, has_rival)
  spec ends = end_shifts(references, predictions, of_references, has_rival)
  spec short = shortfalls(references, predictions, of_references, least_share)

  claim every labels: (Text, Text) {
    result.times_confused(labels) == mistaken.count(each => each == some(labels))
  }

  claim result.starts.are_of(starts) and result.ends.are_of(ends)
  claim has_rows_of(
    result, reference_labels, prediction_labels, of_references, of_predictions, starts, ends,
  )
  claim has_shortfalls_of(result, reference_labels, short)

  totals = counts.of_outcomes(of_references, of_predictions)
  by_label = label_rows.of_outcomes(references, predictions, of_references, of_predictions)
  confused = count_confusions(references, predictions, of_references)
  proof columns.rows_match_counts(by_label.values(), totals, of_references, of_predictions)

  var tally = Tally { counts: totals, confused, by_label }
  tally.measure_edges(references, predictions, of_references, has_rival)
  tally.record_shortfalls(references, predictions, of_references, least_share)
  tally
}

fn count_confusions(
  references: [Mark],
  predictions: [Mark],
  outcomes: [ReferenceOutcome],
) -> Map<(Text, Text), Int> {
  spec mistaken = mistaken_labels(
    references.map(mark => mark.label),
    predictions.map(mark => mark.label),
    outcomes,
  )

  claim every _, count in result { count > 0 }
  claim every labels: (Text, Text) {
    (result.get(labels) else 0) == mistaken.count(each => each == some(labels))
  }

  var confused = Map<(Text, Text), Int>()
  for index, outcome in outcomes {
    invariant every labels: (Text, Text) {
      (confused.get(labels) else 0) == mistaken[..index].count(each => each == some(labels))
    }

    :paired(partner, :wrong_label | :wrong_label_and_edges) = outcome else continue
    confused.increment((references[index].label, predictions[partner].label))
  }

  confused
}

// Records the shifts of each pair that has the right label and no rival.
fn Tally.measure_edges(
  edit self,
  references: [Mark],
  predictions: [Mark],
  outcomes: [ReferenceOutcome],
  has_rival: [Bool],
) {
  spec labels = references.map(mark => mark.label)
  spec starts = start_shifts(references, predictions, outcomes, has_rival)
  spec ends = end_shifts(references, predictions, outcomes, has_rival)

  proved require references.size == outcomes.size and @has_first_shifts(0, labels, starts, ends)
  claim @has_first_shifts(outcomes.size, labels, starts, ends) and @differs_only_in_shifts(old self)

  for index, outcome in outcomes {
    invariant have_totals(@by_label.values(), @counts, @starts, @ends, @below_share)
    invariant @has_first_shifts(index, labels, starts, ends) and @differs_only_in_shifts(old self)

    prove every label: Text {
      only_for(label, labels, starts, none)[index]
          == (if references[index].label == label { starts[index] } else { none })
        and only_for(label, labels, ends, none)[index]
          == (if references[index].label == label { ends[index] } else { none })
    }

    :paired(partner, :correct | :loose_edges) = outcome else continue
    if has_rival[index] { continue }
    (start, end) = shifts(references[index], predictions[partner])
    prove starts[index] == some(start) and ends[index] == some(end)
    @record_shifts(references[index].label, start, end)
  }
}

fn Tally.record_shifts(edit self, label: Str, start: i128, end: i128) {
  claim @differs_only_in_shifts(old self)
  claim @starts.is_one_more(old @starts, start) and @ends.is_one_more(old @ends, end)
  claim every each: Text {
    (row, before) = (@row_or_empty(each), (old self).row_or_empty(each))
    if each == label {
      row.starts.is_one_more(before.starts, start) and row.ends.is_one_more(before.ends, end)
    } else {
      row == before
    }
  }

  @starts.record(start)
  @ends.record(end)
  edit row = @by_label[label]
  row.starts.record(start)
  row.ends.record(end)
}

// A correct pair keeps its credit at any share, or the lenient score could be below the strict one.
fn Tally.record_shortfalls(
  edit self,
  references: [Mark],
  predictions: [Mark],
  outcomes: [ReferenceOutcome],
  least_share: Int,
) {
  spec labels = references.map(mark => mark.label)
  spec short = shortfalls(references, predictions, outcomes, least_share)

  proved require references.size == outcomes.size and has_shortfalls_of(self, labels, [])
  claim has_shortfalls_of(self, labels, short) and @differs_only_in_shortfalls(old self)

  for index, outcome in outcomes {
    invariant have_totals(@by_label.values(), @counts, @starts, @ends, @below_share)
    invariant @differs_only_in_shortfalls(old self)
    invariant @below_share == short[..index].count(is_short => is_short)
    invariant every label: Text {
      @row_or_empty(label).below_share
        == only_for(label, labels, short, false)[..index].count(is_short => is_short)
    }

    prove every label: Text {
      only_for(label, labels, short, false)[..index + 1].count(is_short => is_short)
        == only_for(label, labels, short, false)[..index].count(is_short => is_short)
          + Int(references[index].label == label and short[index])
    }

    :paired(partner, :loose_edges) = outcome else continue
    if not reaches_share(references[index], predictions[partner], least_share) {
      @below_share += 1
      @by_label[references[index].label].below_share += 1
    }
  }

  prove column_total(@by_label.values(), :below_share)
    <= column_total(@by_label.values(), :paired_references(:loose_edges))
}

// The rest are terms for claims.

// Whether two tallies have the same counts, confusions and shortfalls, and so do their rows.
spec fn Tally.differs_only_in_shifts(self, other: Tally) -> Bool {
  @counts == other.counts
    and identical(@confused, other.confused)
    and @below_share == other.below_share
    and every label: Text {
      (row, other_row) = (@row_or_empty(label), other.row_or_empty(label))
      row.references == other_row.references
        and row.predictions == other_row.predictions
        and row.below_share == other_row.below_share
    }
}

// Whether the tally and its rows have the shifts of just the first `count` references.
spec fn Tally.has_first_shifts(
  self,
  count: Int,
  labels: [Str],
  starts: [Int?],
  ends: [Int?],
) -> Bool {
  0 <= count <= starts.size == ends.size
    and @starts.are_of(starts[..count])
    and @ends.are_of(ends[..count])
    and every label: Text {
      @row_or_empty(label).starts.are_of(only_for(label, labels, starts, none)[..count])
        and @row_or_empty(label).ends.are_of(only_for(label, labels, ends, none)[..count])
    }
}

spec fn start_shifts(
  references: [Mark],
  predictions: [Mark],
  outcomes: [ReferenceOutcome],
  has_rival: [Bool],
) -> List<Int?> {
  edge_shifts(
    references.map(mark => mark.start),
    predictions.map(mark => mark.start),
    outcomes,
    has_rival,
  )
}

spec fn end_shifts(
  references: [Mark],
  predictions: [Mark],
  outcomes: [ReferenceOutcome],
  has_rival: [Bool],
) -> List<Int?> {
  edge_shifts(
    references.map(mark => mark.end),
    predictions.map(mark => mark.end),
    outcomes,
    has_rival,
  )
}

// For each reference, whether it's in a pair with loose edges that's below the least share.
pub spec fn shortfalls(
  references: [Mark],
  predictions: [Mark],
  outcomes: [ReferenceOutcome],
  least_share: Int,
) -> List<Bool> {
  range_list(0, outcomes.size).map(i => {
    outcomes.get(i) is some(:paired(j, :loose_edges))
      and 0 <= i < references.size
      and j < predictions.size
      and is_below_share(references[i], predictions[j], least_share)
  })
}
