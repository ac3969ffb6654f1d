// How one document's Tally is built from its outcomes.
part of tally

// `has_rival` says, for each reference, whether it's in a pair that has one.
pub fn of_document(
  references: [Mark],
  predictions: [Mark],
  of_references: [ReferenceOutcome],
  of_predictions: [PredictionOutcome],
  has_rival: [Bool],
  least_share: Int,
) -> Tally {
  proved require agree(of_references, of_predictions)
  proved require references.size == of_references.size and predictions.size == of_predictions.size
  claim result.counts.are_of(of_references, of_predictions)
  claim result.counts.reference_count() == of_references.size
  claim result.counts.prediction_count() == of_predictions.size

  spec expected = references.map(mark => mark.label)
  spec found = predictions.map(mark => mark.label)
  spec mistaken = mistaken_labels(expected, found, of_references)
  spec starts = edge_shifts(
    references.map(mark => mark.start),
    predictions.map(mark => mark.start),
    of_references,
    has_rival,
  )
  spec ends = edge_shifts(
    references.map(mark => mark.end),
    predictions.map(mark => mark.end),
    of_references,
    has_rival,
  )
  claim every labels: (Text, Text) {
    result.times_confused(labels) == mistaken.count(each => each == some(labels))
  }

  claim result.starts.are_of(starts) and result.ends.are_of(ends)
  claim has_rows_of(result, expected, found, of_references, of_predictions, starts, ends)
  claim has_shortfalls_of(
    result,
    expected,
    shortfalls(references, predictions, of_references, least_share),
  )

  var tally = Tally {
    counts: counts.of_outcomes(of_references, of_predictions),
    by_label: label_rows.of_outcomes(references, predictions, of_references, of_predictions),
  }

  spec counted = tally.by_label
  for index, outcome in of_references {
    invariant every labels: (Text, Text) {
      tally.times_confused(labels) == mistaken[..index].count(each => each == some(labels))
    }

    invariant have_totals(
      tally.by_label.values(),
      tally.counts,
      tally.starts,
      tally.ends,
      tally.below_share,
    )
    invariant every label: Text { tally.row_or_empty(label).below_share == 0 }
    invariant tally.starts.are_of(starts[..index]) and tally.ends.are_of(ends[..index])
    invariant every label: Text {
      row = label_rows.row_or_empty(tally.by_label, label)
      row.references == label_rows.row_or_empty(counted, label).references
        and row.predictions == label_rows.row_or_empty(counted, label).predictions
        and row.starts.are_of(only_for(label, expected, starts, none)[..index])
        and row.ends.are_of(only_for(label, expected, ends, none)[..index])
    }

    prove every label: Text {
      only_for(label, expected, starts, none)[index]
          == (if references[index].label == label { starts[index] } else { none })
        and only_for(label, expected, ends, none)[index]
          == (if references[index].label == label { ends[index] } else { none })
    }

    :paired(partner, fit) = outcome else continue
    if fit is :wrong_label | :wrong_label_and_edges {
      tally.confused.increment((references[index].label, predictions[partner].label))
    } else if not has_rival[index] {
      (start, end) = shifts(references[index], predictions[partner])
      prove starts[index] == some(start) and ends[index] == some(end)
      tally.record_shifts(references[index].label, start, end)
    }
  }

  tally.record_shortfalls(references, predictions, of_references, least_share)
  tally
}

// A correct pair keeps its credit at any share, or the lenient score could be below the strict one.
fn Tally.record_shortfalls(
  edit self,
  references: [Mark],
  predictions: [Mark],
  outcomes: [ReferenceOutcome],
  least_share: Int,
) {
  spec expected = references.map(mark => mark.label)
  spec short = shortfalls(references, predictions, outcomes, least_share)

  proved require references.size == outcomes.size and has_shortfalls_of(self, expected, [])
  claim has_shortfalls_of(self, expected, short) and @differs_only_in_shortfalls(old self)

  for index, outcome in outcomes {
    invariant are_in_use(@by_label)
    invariant have_totals(@by_label.values(), @counts, @starts, @ends, @below_share)
    invariant @differs_only_in_shortfalls(old self)
    invariant @below_share == short[..index].count(is_short => is_short)
    invariant every label: Text {
      @row_or_empty(label).below_share
        == only_for(label, expected, short, false)[..index].count(is_short => is_short)
    }

    prove every label: Text {
      only_for(label, expected, short, false)[..index + 1].count(is_short => is_short)
        == only_for(label, expected, short, false)[..index].count(is_short => is_short)
          + Int(references[index].label == label and short[index])
    }

    :paired(partner, :loose_edges) = outcome else continue
    if not reaches_share(references[index], predictions[partner], least_share) {
      @below_share += 1
      @by_label[references[index].label].below_share += 1
    }
  }

  prove column_total(@by_label.values(), :below_share)
    <= column_total(@by_label.values(), :paired_references(:loose_edges))
}

fn Tally.record_shifts(edit self, label: Str, start: i128, end: i128) {
  claim @counts == old @counts and identical(@confused, old @confused)
  claim @below_share == old @below_share
  claim @starts.is_one_more(old @starts, start) and @ends.is_one_more(old @ends, end)
  claim every each: Text {
    (row, before) = (@row_or_empty(each), (old self).row_or_empty(each))
    row.references == before.references
      and row.predictions == before.predictions
      and row.below_share == before.below_share
      and if each == label {
        row.starts.is_one_more(before.starts, start) and row.ends.is_one_more(before.ends, end)
      } else {
        row == before
      }
  }

  @starts.record(start)
  @ends.record(end)
  edit row = @by_label[label]
  row.starts.record(start)
  row.ends.record(end)
}

// For each reference, whether it's in a pair with loose edges that's below the least share.
pub spec fn shortfalls(
  references: [Mark],
  predictions: [Mark],
  outcomes: [ReferenceOutcome],
  least_share: Int,
) -> List<Bool> {
  range_list(0, outcomes.size).map(i => {
    outcomes.get(i) is some(:paired(j, :loose_edges))
      and 0 <= i < references.size
      and j < predictions.size
      and is_below_share(references[i], predictions[j], least_share)
  })
}
