// Checks the package against a slow, plain model, which treats a range as a list of units and tries
// every pairing. The model calls nothing of the package's.
import stretches { Fit, LabelRow, PredictionCounts, ReferenceCounts, Report, Score, Span }
import ./documents { Document, for_documents, indexes_where, labels, page_size }
import ./helpers { shifts_of }

fn Document.common(self, a: Span, b: Span) -> List<Int> {
  if @layer(a.label) != @layer(b.label) { return [] }
  @units(a.start, a.end).filter(unit => b.start <= unit < b.end)
}

fn Document.shift(self, from: Int, to: Int) -> Int { @units(from, to).size - @units(to, from).size }

fn Document.fit(self, reference: Span, prediction: Span) -> Fit {
  worst = max(
    @shift(reference.start, prediction.start).abs(),
    @shift(reference.end, prediction.end).abs(),
  )
  if reference.label == prediction.label {
    if worst <= @tolerance { :correct } else { :loose_edges }
  } else if worst <= @tolerance {
    :wrong_label
  } else {
    :wrong_label_and_edges
  }
}

// Overlap, correct pairs, pairs with the right label, closeness, and minus the paired ranges that
// could have been excused, in order of importance.
type Worth = (Int, Int, Int, Int, Int)

fn Document.worth(self, reference: Span, prediction: Span) -> Worth {
  is_correct = @fit(reference, prediction) == :correct
  has_right_label = reference.label == prediction.label
  distance =
    @shift(reference.start, prediction.start).abs() + @shift(reference.end, prediction.end).abs()
  excuses = Int(@is_excused(reference)) + Int(@is_excused(prediction))
  (@common(reference, prediction).size, Int(is_correct), Int(has_right_label), -distance, -excuses)
}

fn plus(a: Worth, b: Worth) -> Worth { (a.0 + b.0, a.1 + b.1, a.2 + b.2, a.3 + b.3, a.4 + b.4) }

fn best_worth(rows: [List<Worth>], used: [Int]) -> Worth {
  row = rows.first() else return (0, 0, 0, 0, 0)
  var best = best_worth(rows[1..], used)
  for column, worth in row {
    if worth.0 == 0 or used.has(column) { continue }
    total = plus(worth, best_worth(rows[1..], used + [column]))
    if total > best { best = total }
  }

  best
}

data Pair { reference: Span, prediction: Span, fit: Fit, at: (Int, Int) }

fn Document.pairs(self, report: Report) -> List<Pair> {
  var pairs = List<Pair>()
  for i, outcome in report.references {
    :paired(j, fit) = outcome else continue
    pairs.push(Pair { reference: @references[i], prediction: @predictions[j], fit, at: (i, j) })
  }

  pairs
}

test "the pairs are one to one, rightly judged, and as good as any others" (seed: u64) {
  for_documents(seed, (document, edit _) => {
    report = document.report()
    pairs = document.pairs(report)
    var total = (0, 0, 0, 0, 0)
    for pair in pairs {
      expect report.predictions[pair.at.1] == :paired(pair.at.0, pair.fit)
      expect pair.fit == document.fit(pair.reference, pair.prediction)
      expect not document.common(pair.reference, pair.prediction).is_empty()
      total = plus(total, document.worth(pair.reference, pair.prediction))
    }

    expect report.predictions.count(each => each is :paired(_, _)) == pairs.size
    worths = document.references.map(a => document.predictions.map(b => document.worth(a, b)))
    expect total == best_worth(worths, [])
  })
}

fn Document.is_excused(self, span: Span) -> Bool {
  for unit in span.start..span.end {
    furthest = max(@shift(span.start, unit), @shift(unit, span.end))
    if @is_ignored(unit) and furthest <= @tolerance { return true }
  }

  false
}

// How much of a leftover a range took in beyond its partner, or 0 if that's only a graze.
fn Document.taken_in(self, leftover: Span, taker: Span, partner: Span) -> Int {
  count = @common(leftover, taker).count(unit => not (partner.start <= unit < partner.end))
  if count > @tolerance or count == @units(leftover.start, leftover.end).size { count } else { 0 }
}

// Whether the chosen range took in the most, and none that took in as much starts before it.
fn Document.is_first_of_most(self, takers: [Span], amounts: [Int], chosen: Size) -> Bool {
  for k, amount in amounts {
    is_earlier = @shift(takers[chosen].start, takers[k].start) < 0
    if amount > amounts[chosen] or (amount == amounts[chosen] and is_earlier) { return false }
  }

  true
}

test "each leftover is in the right category" (seed: u64) {
  for_documents(seed, (document, edit _) => {
    report = document.report()
    pairs = document.pairs(report)
    for i, span in document.references {
      if report.references[i] is :paired(_, _) { continue }
      amounts = pairs.map(pair => document.taken_in(span, pair.prediction, pair.reference))
      most = amounts.max() else 0
      if document.is_excused(span) {
        expect report.references[i] == :ignored
      } else if most == 0 {
        expect report.references[i] == :missed
      } else {
        expect report.references[i] is :merged(j)
          and pairs.find_where(pair => pair.at.1 == j) is some(k)
          and document.is_first_of_most(pairs.map(pair => pair.prediction), amounts, k)
      }
    }

    for j, span in document.predictions {
      if report.predictions[j] is :paired(_, _) { continue }
      amounts = pairs.map(pair => document.taken_in(span, pair.reference, pair.prediction))
      most = amounts.max() else 0
      if document.is_excused(span) {
        expect report.predictions[j] == :ignored
      } else if most == 0 {
        expect report.predictions[j] == :invented
      } else {
        expect report.predictions[j] is :split(i)
          and pairs.find_where(pair => pair.at.0 == i) is some(k)
          and document.is_first_of_most(pairs.map(pair => pair.reference), amounts, k)
      }
    }
  })
}

// Whether `other` is a rival of `paired`, which is on the same side, for its partner.
fn Document.is_rival(self, other: Span, is_left_over: Bool, paired: Span, partner: Span) -> Bool {
  inside = @common(other, partner).size
  outside = @units(other.start, other.end).size - inside
  is_tied = other.label == paired.label and inside == @common(paired, partner).size
  inside > 0 and ((is_left_over and inside >= outside) or is_tied)
}

fn Document.has_rival(self, report: Report, pair: Pair) -> Bool {
  for i, outcome in report.references {
    if i == pair.at.0 or outcome is :ignored { continue }
    is_left_over = outcome is :merged(_) | :missed
    if @is_rival(@references[i], is_left_over, pair.reference, pair.prediction) { return true }
  }

  for j, outcome in report.predictions {
    if j == pair.at.1 or outcome is :ignored { continue }
    is_left_over = outcome is :split(_) | :invented
    if @is_rival(@predictions[j], is_left_over, pair.prediction, pair.reference) { return true }
  }

  false
}

fn Document.measured_pairs(self, report: Report) -> List<Pair> {
  @pairs(report).filter(pair => {
    pair.reference.label == pair.prediction.label and not @has_rival(report, pair)
  })
}

test "the edges and confusions are those of the pairs" (seed: u64) {
  for_documents(seed, (document, edit _) => {
    report = document.report()
    pairs = document.pairs(report)
    clean = document.measured_pairs(report)
    starts = clean.map(pair => document.shift(pair.reference.start, pair.prediction.start))
    ends = clean.map(pair => document.shift(pair.reference.end, pair.prediction.end))
    expect report.tally.starts == shifts_of(starts) and report.tally.ends == shifts_of(ends)
    for (from, to) in labels.flat_map(a => labels.filter(b => b != a).map(b => (a, b))) {
      rows = report.tally.confusions().filter(row => row.reference == from and row.prediction == to)
      expect rows.sum(row => row.count)
        == pairs.count(pair => pair.reference.label == from and pair.prediction.label == to)
    }
  })
}

fn Document.reaches_share(self, pair: Pair) -> Bool {
  (a, b) = (pair.reference, pair.prediction)
  together = @units(0, page_size).count(unit => a.start <= unit < a.end or b.start <= unit < b.end)
  100 * @common(a, b).size >= @least_share * together
}

fn Document.earns_lenient_credit(self, pair: Pair) -> Bool {
  pair.reference.label == pair.prediction.label and (pair.fit == :correct or @reaches_share(pair))
}

test "the lenient hits are the rightly labeled pairs that are correct or reach the share" (
  seed: u64,
) {
  for_documents(seed, (document, edit _) => {
    report = document.report()
    hits = document.pairs(report).filter(pair => document.earns_lenient_credit(pair))
    expect report.tally.lenient() == Score { ..report.tally.strict(), hits: hits.size }
    for row in report.tally.rows() {
      own = hits.count(pair => pair.reference.label == row.label)
      expect row.lenient() == Score { ..row.strict(), hits: own }
    }
  })
}

fn Document.row(self, report: Report, label: Str) -> LabelRow? {
  expected = indexes_where(@references, span => span.label == label).map(i => report.references[i])
  found = indexes_where(@predictions, span => span.label == label).map(j => report.predictions[j])
  if expected.all(each => each is :ignored) and found.all(each => each is :ignored) { return none }
  pairs = @measured_pairs(report).filter(pair => pair.reference.label == label)
  LabelRow {
    label,
    references: ReferenceCounts {
      correct: expected.count(each => each is :paired(_, :correct)),
      loose_edges: expected.count(each => each is :paired(_, :loose_edges)),
      wrong_label: expected.count(each => each is :paired(_, :wrong_label)),
      wrong_label_and_edges: expected.count(each => each is :paired(_, :wrong_label_and_edges)),
      merged: expected.count(each => each is :merged(_)),
      missed: expected.count(each => each is :missed),
    },
    predictions: PredictionCounts {
      correct: found.count(each => each is :paired(_, :correct)),
      loose_edges: found.count(each => each is :paired(_, :loose_edges)),
      wrong_label: found.count(each => each is :paired(_, :wrong_label)),
      wrong_label_and_edges: found.count(each => each is :paired(_, :wrong_label_and_edges)),
      split: found.count(each => each is :split(_)),
      invented: found.count(each => each is :invented),
    },
    starts: shifts_of(pairs.map(pair => @shift(pair.reference.start, pair.prediction.start))),
    ends: shifts_of(pairs.map(pair => @shift(pair.reference.end, pair.prediction.end))),
    below_share: @pairs(report).count(pair => {
      pair.reference.label == label
        and pair.prediction.label == label
        and not @earns_lenient_credit(pair)
    }),
  }
}

test "each label's row is that of its own ranges" (seed: u64) {
  for_documents(seed, (document, edit _) => {
    report = document.report()
    expect report.tally.rows() == labels.filter_map(label => document.row(report, label))
    for label in labels {
      expect report.tally.row(label) == document.row(report, label)
    }
  })
}
