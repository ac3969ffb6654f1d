// Compares the package with a plain version, which treats a range as a list of units and tries
// every pairing. It calls nothing of the package's.
import random
import stretches {
  Fit, LabelRow, Layers, MacroAverage, PredictionCounts, ReferenceCounts, Region, Report, Score,
  Span, compare, summary,
}
import ./helpers { shifts_of, total_of }

const page_size = 24
const labels: List<Text> = ["a", "b", "c", "d"]

data Document {
  references: List<Span>,
  predictions: List<Span>,
  tolerance: Int,
  ignore: List<Region>,
  layers: Layering = :one,
  least_share: Int = 0,
}

type Layering = one | per_label | groups(List<List<Text>>)

// Small and crowded, so that nesting, repeats and ties are common.
fn random_document(edit rng: random.Rng) -> Document {
  width = 2 + rng.below(15)
  Document {
    references: random_spans(edit rng, rng.below(6), width),
    predictions: random_spans(edit rng, rng.below(6), width),
    tolerance: rng.below(3),
    ignore: random_spans(edit rng, rng.below(3), width).map(span => {
      Region { start: span.start, end: (span.start + span.end) / 2 }
    }),
  }
}

fn long_document(edit rng: random.Rng) -> Document {
  Document {
    references: random_spans(edit rng, 60, 80),
    predictions: random_spans(edit rng, 60, 80),
    tolerance: rng.below(3),
    ignore: random_spans(edit rng, 5, 80).map(span => Region { start: span.start, end: span.end }),
  }
}

fn random_spans(edit rng: random.Rng, count: Int, width: Int) -> List<Span> {
  List.filled_by(count, _ => {
    start = rng.below(width)
    Span { start, end: start + 1 + rng.below(8), label: if rng.below(3) == 0 { "b" } else { "a" } }
  })
}

fn for_documents(seed: u64, check: fn(Document, edit random.Rng)) {
  var rng = random.new(seed)
  for _ in 0..20 {
    document = random_document(edit rng)
    check(document, edit rng)
    layered = in_layers(document, edit rng)
    check(layered, edit rng)
    check(with_a_share(if rng.below(2) == 0 { document } else { layered }, edit rng), edit rng)
  }
}

// Half are multiples of 25, which short ranges often meet exactly.
fn with_a_share(document: Document, edit rng: random.Rng) -> Document {
  Document {
    ..document,
    least_share: if rng.below(2) == 0 { 25 * rng.below(5) } else { rng.below(101) },
  }
}

// The same ranges, with more labels and in several layers.
fn in_layers(document: Document, edit rng: random.Rng) -> Document {
  Document {
    ..document,
    references: relabeled(document.references, edit rng),
    predictions: relabeled(document.predictions, edit rng),
    layers: if rng.below(3) == 0 { :per_label } else { :groups(random_groups(edit rng)) },
  }
}

// Either group may be empty, and some labels may be in neither.
fn random_groups(edit rng: random.Rng) -> List<List<Text>> {
  var groups = List.filled(3, List<Text>())
  for label in labels { groups[rng.below(3)].push(label) }
  groups[..2]
}

fn relabeled(spans: [Span], edit rng: random.Rng) -> List<Span> {
  spans.map(span => if rng.below(2) == 0 {
    span
  } else {
    Span { ..span, label: labels[rng.below(labels.size)] }
  })
}

fn Document.report(self) -> Report {
  layers: Layers = match @layers {
    :one => :one
    :per_label => :per_label
    :groups(groups) => Layers.of_groups(groups)
  }

  compare(@references, @predictions, @tolerance, @ignore, layers, @least_share) catch e {
    panic("{e}")
  }
}

fn Document.layer(self, label: Str) -> Text {
  match @layers {
    :one => "all"
    :per_label => label
    :groups(groups) =>
      groups.first_where(group => group.has(label)).map(group => "{group}") else "unlisted"
  }
}

fn Document.is_ignored(self, unit: Int) -> Bool {
  @ignore.any(each => each.start <= unit < each.end)
}

fn Document.units(self, start: Int, end: Int) -> List<Int> {
  List
    .filled_by(page_size, unit => unit)
    .filter(unit => start <= unit < end and not @is_ignored(unit))
}

fn Document.common(self, a: Span, b: Span) -> List<Int> {
  if @layer(a.label) != @layer(b.label) { return [] }
  @units(a.start, a.end).filter(unit => b.start <= unit < b.end)
}

fn Document.shift(self, from: Int, to: Int) -> Int { @units(from, to).size - @units(to, from).size }

fn Document.fit(self, reference: Span, prediction: Span) -> Fit {
  worst = max(
    @shift(reference.start, prediction.start).abs(),
    @shift(reference.end, prediction.end).abs(),
  )
  if reference.label == prediction.label {
    if worst <= @tolerance { :correct } else { :loose_edges }
  } else if worst <= @tolerance {
    :wrong_label
  } else {
    :wrong_label_and_edges
  }
}

// Overlap, correct pairs, pairs with the right label, closeness, and minus the paired ranges that
// could have been excused, in order of importance.
type Worth = (Int, Int, Int, Int, Int)

fn Document.worth(self, reference: Span, prediction: Span) -> Worth {
  is_correct = @fit(reference, prediction) == :correct
  has_right_label = reference.label == prediction.label
  distance =
    @shift(reference.start, prediction.start).abs() + @shift(reference.end, prediction.end).abs()
  excuses = Int(@is_excused(reference)) + Int(@is_excused(prediction))
  (@common(reference, prediction).size, Int(is_correct), Int(has_right_label), -distance, -excuses)
}

fn plus(a: Worth, b: Worth) -> Worth { (a.0 + b.0, a.1 + b.1, a.2 + b.2, a.3 + b.3, a.4 + b.4) }

fn best_worth(rows: [List<Worth>], used: [Int]) -> Worth {
  row = rows.first() else return (0, 0, 0, 0, 0)
  var best = best_worth(rows[1..], used)
  for column, worth in row {
    if worth.0 == 0 or used.has(column) { continue }
    total = plus(worth, best_worth(rows[1..], used + [column]))
    if total > best { best = total }
  }

  best
}

data Pair { reference: Span, prediction: Span, fit: Fit, at: (Int, Int) }

fn Document.pairs(self, report: Report) -> List<Pair> {
  var pairs = List<Pair>()
  for i, outcome in report.references {
    :paired(j, fit) = outcome else continue
    pairs.push(Pair { reference: @references[i], prediction: @predictions[j], fit, at: (i, j) })
  }

  pairs
}

test "the pairs are one to one, rightly judged, and as good as any others" (seed: u64) {
  for_documents(seed, (document, edit _) => {
    report = document.report()
    pairs = document.pairs(report)
    var total = (0, 0, 0, 0, 0)
    for pair in pairs {
      expect report.predictions[pair.at.1] == :paired(pair.at.0, pair.fit)
      expect pair.fit == document.fit(pair.reference, pair.prediction)
      expect not document.common(pair.reference, pair.prediction).is_empty()
      total = plus(total, document.worth(pair.reference, pair.prediction))
    }

    expect report.predictions.count(each => each is :paired(_, _)) == pairs.size
    worths = document.references.map(a => document.predictions.map(b => document.worth(a, b)))
    expect total == best_worth(worths, [])
  })
}

fn Document.is_excused(self, span: Span) -> Bool {
  for unit in span.start..span.end {
    furthest = max(@shift(span.start, unit), @shift(unit, span.end))
    if @is_ignored(unit) and furthest <= @tolerance { return true }
  }

  false
}

// How much of a leftover a range took in beyond its partner, or 0 if that's only a graze.
fn Document.taken_in(self, leftover: Span, taker: Span, partner: Span) -> Int {
  count = @common(leftover, taker).count(unit => not (partner.start <= unit < partner.end))
  if count > @tolerance or count == @units(leftover.start, leftover.end).size { count } else { 0 }
}

// Whether the chosen range took in the most, and none that took in as much starts before it.
fn Document.is_first_of_most(self, takers: [Span], amounts: [Int], chosen: Size) -> Bool {
  for k, amount in amounts {
    is_earlier = @shift(takers[chosen].start, takers[k].start) < 0
    if amount > amounts[chosen] or (amount == amounts[chosen] and is_earlier) { return false }
  }

  true
}

test "each leftover is in the right category" (seed: u64) {
  for_documents(seed, (document, edit _) => {
    report = document.report()
    pairs = document.pairs(report)
    for i, span in document.references {
      if report.references[i] is :paired(_, _) { continue }
      amounts = pairs.map(pair => document.taken_in(span, pair.prediction, pair.reference))
      most = amounts.max() else 0
      if document.is_excused(span) {
        expect report.references[i] == :ignored
      } else if most == 0 {
        expect report.references[i] == :missed
      } else {
        expect report.references[i] is :merged(j)
          and pairs.find_where(pair => pair.at.1 == j) is some(k)
          and document.is_first_of_most(pairs.map(pair => pair.prediction), amounts, k)
      }
    }

    for j, span in document.predictions {
      if report.predictions[j] is :paired(_, _) { continue }
      amounts = pairs.map(pair => document.taken_in(span, pair.reference, pair.prediction))
      most = amounts.max() else 0
      if document.is_excused(span) {
        expect report.predictions[j] == :ignored
      } else if most == 0 {
        expect report.predictions[j] == :invented
      } else {
        expect report.predictions[j] is :split(i)
          and pairs.find_where(pair => pair.at.0 == i) is some(k)
          and document.is_first_of_most(pairs.map(pair => pair.reference), amounts, k)
      }
    }
  })
}

// Whether `other` is a rival of `paired`, which is on the same side, for its partner.
fn Document.is_rival(self, other: Span, is_left_over: Bool, paired: Span, partner: Span) -> Bool {
  inside = @common(other, partner).size
  outside = @units(other.start, other.end).size - inside
  is_tied = other.label == paired.label and inside == @common(paired, partner).size
  inside > 0 and ((is_left_over and inside >= outside) or is_tied)
}

fn Document.has_rival(self, report: Report, pair: Pair) -> Bool {
  for i, outcome in report.references {
    if i == pair.at.0 or outcome is :ignored { continue }
    is_left_over = outcome is :merged(_) | :missed
    if @is_rival(@references[i], is_left_over, pair.reference, pair.prediction) { return true }
  }

  for j, outcome in report.predictions {
    if j == pair.at.1 or outcome is :ignored { continue }
    is_left_over = outcome is :split(_) | :invented
    if @is_rival(@predictions[j], is_left_over, pair.prediction, pair.reference) { return true }
  }

  false
}

fn Document.measured_pairs(self, report: Report) -> List<Pair> {
  @pairs(report).filter(pair => {
    pair.reference.label == pair.prediction.label and not @has_rival(report, pair)
  })
}

test "the edges and confusions are those of the pairs" (seed: u64) {
  for_documents(seed, (document, edit _) => {
    report = document.report()
    pairs = document.pairs(report)
    clean = document.measured_pairs(report)
    starts = clean.map(pair => document.shift(pair.reference.start, pair.prediction.start))
    ends = clean.map(pair => document.shift(pair.reference.end, pair.prediction.end))
    expect report.tally.starts == shifts_of(starts) and report.tally.ends == shifts_of(ends)
    for (from, to) in labels.flat_map(a => labels.filter(b => b != a).map(b => (a, b))) {
      rows = report.tally.confusions().filter(row => row.reference == from and row.prediction == to)
      expect rows.sum(row => row.count)
        == pairs.count(pair => pair.reference.label == from and pair.prediction.label == to)
    }
  })
}

fn Document.reaches_share(self, pair: Pair) -> Bool {
  (a, b) = (pair.reference, pair.prediction)
  together = @units(0, page_size).count(unit => a.start <= unit < a.end or b.start <= unit < b.end)
  100 * @common(a, b).size >= @least_share * together
}

fn Document.earns_lenient_credit(self, pair: Pair) -> Bool {
  pair.reference.label == pair.prediction.label and (pair.fit == :correct or @reaches_share(pair))
}

test "the lenient hits are the rightly labeled pairs that are correct or reach the share" (
  seed: u64,
) {
  for_documents(seed, (document, edit _) => {
    report = document.report()
    hits = document.pairs(report).filter(pair => document.earns_lenient_credit(pair))
    expect report.tally.lenient() == Score { ..report.tally.strict(), hits: hits.size }
    for row in report.tally.rows() {
      own = hits.count(pair => pair.reference.label == row.label)
      expect row.lenient() == Score { ..row.strict(), hits: own }
    }
  })
}

fn indexes_where(spans: [Span], is_wanted: fn(Span) -> Bool) -> List<Size> {
  List<Size>.filled_by(spans.size, index => index).filter(index => is_wanted(spans[index]))
}

fn Document.row(self, report: Report, label: Str) -> LabelRow? {
  expected = indexes_where(@references, span => span.label == label).map(i => report.references[i])
  found = indexes_where(@predictions, span => span.label == label).map(j => report.predictions[j])
  if expected.all(each => each is :ignored) and found.all(each => each is :ignored) { return none }
  pairs = @measured_pairs(report).filter(pair => pair.reference.label == label)
  LabelRow {
    label,
    references: ReferenceCounts {
      correct: expected.count(each => each is :paired(_, :correct)),
      loose_edges: expected.count(each => each is :paired(_, :loose_edges)),
      wrong_label: expected.count(each => each is :paired(_, :wrong_label)),
      wrong_label_and_edges: expected.count(each => each is :paired(_, :wrong_label_and_edges)),
      merged: expected.count(each => each is :merged(_)),
      missed: expected.count(each => each is :missed),
    },
    predictions: PredictionCounts {
      correct: found.count(each => each is :paired(_, :correct)),
      loose_edges: found.count(each => each is :paired(_, :loose_edges)),
      wrong_label: found.count(each => each is :paired(_, :wrong_label)),
      wrong_label_and_edges: found.count(each => each is :paired(_, :wrong_label_and_edges)),
      split: found.count(each => each is :split(_)),
      invented: found.count(each => each is :invented),
    },
    starts: shifts_of(pairs.map(pair => @shift(pair.reference.start, pair.prediction.start))),
    ends: shifts_of(pairs.map(pair => @shift(pair.reference.end, pair.prediction.end))),
    below_share: @pairs(report).count(pair => {
      pair.reference.label == label
        and pair.prediction.label == label
        and not @earns_lenient_credit(pair)
    }),
  }
}

test "each label's row is that of its own ranges" (seed: u64) {
  for_documents(seed, (document, edit _) => {
    report = document.report()
    expect report.tally.rows() == labels.filter_map(label => document.row(report, label))
    for label in labels {
      expect report.tally.row(label) == document.row(report, label)
    }
  })
}

// The rest are laws, which need no plain version.

test "the rows' scores add up to the tally's" (seed: u64) {
  for_documents(seed, (document, edit rng) => {
    total = total_of([document.report().tally, random_document(edit rng).report().tally])
    expect summed(total.rows().map(row => row.strict())) == total.strict()
    expect summed(total.rows().map(row => row.lenient())) == total.lenient()
  })
}

fn summed(scores: [Score]) -> Score {
  Score {
    hits: scores.sum(score => score.hits),
    references: scores.sum(score => score.references),
    predictions: scores.sum(score => score.predictions),
  }
}

// Names a range without its index. Exact repeats are numbered in the order that they're listed.
fn name(spans: [Span], index: Size) -> Text {
  "{spans[index]} #{spans[..index].count(span => span == spans[index])}"
}

// A line for each range, which says what became of it and names any other range that it points to.
fn Document.outcomes_by_name(self) -> List<Text> {
  report = @report()
  var lines = List<Text>()
  for i, outcome in report.references {
    lines.push(
      "reference {name(@references, i)}: " + match outcome {
        :paired(j, fit) => "{fit} with {name(@predictions, j)}"
        :merged(j) => "merged into {name(@predictions, j)}"
        :missed | :ignored => "{outcome}"
      }
    )
  }

  for j, outcome in report.predictions {
    lines.push(
      "prediction {name(@predictions, j)}: " + match outcome {
        :paired(i, fit) => "{fit} with {name(@references, i)}"
        :split(i) => "split from {name(@references, i)}"
        :invented | :ignored => "{outcome}"
      }
    )
  }

  lines.sorted()
}

fn expect_same_when_shuffled(document: Document, edit rng: random.Rng) {
  var shuffled = copy document
  rng.shuffle(edit shuffled.references)
  rng.shuffle(edit shuffled.predictions)
  rng.shuffle(edit shuffled.ignore)
  expect shuffled.outcomes_by_name() == document.outcomes_by_name()
  expect shuffled.report().tally == document.report().tally
  expect summary(shuffled.report().tally) == summary(document.report().tally)
}

test "the order of the input doesn't matter" (seed: u64) {
  for_documents(seed, (document, edit rng) => expect_same_when_shuffled(document, edit rng))
}

test "nor does it in a document with long chains of ties" (seed: u64) {
  var rng = random.new(seed)
  document = long_document(edit rng)
  expect_same_when_shuffled(document, edit rng)
  expect_same_when_shuffled(in_layers(document, edit rng), edit rng)
  expect_same_when_shuffled(with_a_share(document, edit rng), edit rng)
}

// Random documents seldom have two ranges that differ only in what's ignored.
test "two rivals fare the same in either order, wherever they meet an ignored region" {
  var spans = List<Span>()
  for end in 1..=6 {
    for start in 0..end { spans.push(Span { start, end, label: "a" }) }
  }

  tolerance = each(0, 1)
  ignore: List<Region> = [Region { start: 2, end: 4 }]
  for i, a in spans {
    for b in spans[..i] {
      for other in spans {
        one = Document { references: [a, b], predictions: [other], tolerance, ignore }
        expect Document { ..one, references: [b, a] }.outcomes_by_name() == one.outcomes_by_name()
        two = Document { references: [other], predictions: [a, b], tolerance, ignore }
        expect Document { ..two, predictions: [b, a] }.outcomes_by_name() == two.outcomes_by_name()
      }
    }
  }
}

fn expect_same_when_alone(document: Document) {
  report = document.report()
  for layer in Set.of(labels.map(label => document.layer(label))) {
    these = indexes_where(document.references, span => document.layer(span.label) == layer)
    those = indexes_where(document.predictions, span => document.layer(span.label) == layer)
    alone = Document {
      ..document,
      references: these.map(i => document.references[i]),
      predictions: those.map(j => document.predictions[j]),
      layers: :one,
    }.report()

    for i, outcome in alone.references {
      expect report.references[these[i]] == match outcome {
        :paired(j, fit) => :paired(those[j], fit)
        :merged(j) => :merged(those[j])
        :missed | :ignored => outcome
      }
    }

    for j, outcome in alone.predictions {
      expect report.predictions[those[j]] == match outcome {
        :paired(i, fit) => :paired(these[i], fit)
        :split(i) => :split(these[i])
        :invented | :ignored => outcome
      }
    }
  }
}

test "each layer gets the outcomes that it would get alone" (seed: u64) {
  for_documents(seed, (document, edit _) => expect_same_when_alone(document))
}

test "it does so too with long chains of ties" (seed: u64) {
  var rng = random.new(seed)
  document = long_document(edit rng)
  expect_same_when_alone(in_layers(document, edit rng))
}

fn Document.moved(self, distance: Int) -> Document {
  Document {
    references: moved(@references, distance),
    predictions: moved(@predictions, distance),
    tolerance: @tolerance,
    layers: @layers,
    least_share: @least_share,
    ignore: @ignore.map(each => Region { start: each.start + distance, end: each.end + distance }),
  }
}

fn moved(spans: [Span], distance: Int) -> List<Span> {
  spans.map(span => Span { ..span, start: span.start + distance, end: span.end + distance })
}

test "a document gives the same report at either end of the Ints" (seed: u64) {
  for_documents(seed, (document, edit _) => {
    expect document.moved(Int.min_value()).report() == document.report()
    expect document.moved(Int.max_value() - (page_size - 1)).report() == document.report()
  })
}

test "a document that's stretched over all of the Ints has the same outcomes" (seed: u64) {
  for_documents(seed, (document, edit _) => {
    centered = document.moved(-page_size / 2)
    factor = Int.max_value() / (page_size / 2)
    stretched = Document {
      references: scaled(centered.references, factor),
      predictions: scaled(centered.predictions, factor),
      tolerance: centered.tolerance * factor,
      layers: centered.layers,
      least_share: centered.least_share,
      ignore: centered.ignore.map(each => Region {
        start: each.start * factor,
        end: each.end * factor,
      }),
    }

    expect stretched.report().references == document.report().references
    expect stretched.report().predictions == document.report().predictions
    expect stretched.report().tally.lenient() == document.report().tally.lenient()
  })
}

fn scaled(spans: [Span], factor: Int) -> List<Span> {
  spans.map(span => Span { ..span, start: span.start * factor, end: span.end * factor })
}

// Ties fall differently in the mirror, so this fails if a score is left to chance. There's no least
// share, since a tie may decide whether a pair reaches one.
test "a document has the same scores when it's read from right to left" (seed: u64) {
  var rng = random.new(seed)
  document = long_document(edit rng)
  tally = document.report().tally
  in_mirror = Document {
    references: mirrored(document.references),
    predictions: mirrored(document.predictions),
    tolerance: document.tolerance,
    ignore: document.ignore.map(each => Region { start: -each.end, end: -each.start }),
  }.report().tally

  expect in_mirror.strict() == tally.strict() and in_mirror.lenient() == tally.lenient()
}

fn mirrored(spans: [Span]) -> List<Span> {
  spans.map(span => Span { ..span, start: -span.end, end: -span.start })
}

test "how long the ignored regions are makes no difference" (seed: u64) {
  for_documents(seed, (document, edit _) => {
    padded = Document {
      references: document.references.map(span => document.padded_span(span)),
      predictions: document.predictions.map(span => document.padded_span(span)),
      tolerance: document.tolerance,
      layers: document.layers,
      least_share: document.least_share,
      ignore: document.ignore.map(each => Region {
        start: document.padded(each.start),
        end: document.padded(each.end),
      }),
    }

    expect padded.report() == document.report()
  })
}

// Where a position would be if each ignored unit were ten times as long.
fn Document.padded(self, position: Int) -> Int {
  kept = @units(0, position).size
  kept + 10 * (position - kept)
}

fn Document.padded_span(self, span: Span) -> Span {
  Span { ..span, start: @padded(span.start), end: @padded(span.end) }
}

test "two documents add up to what they give when they're joined" (seed: u64) {
  for_documents(seed, (document, edit rng) => {
    other = Document {
      ..random_document(edit rng),
      tolerance: document.tolerance,
      layers: document.layers,
      least_share: document.least_share,
    }

    earlier = other.moved(-100)
    joined = Document {
      references: document.references + earlier.references,
      predictions: document.predictions + earlier.predictions,
      tolerance: document.tolerance,
      layers: document.layers,
      least_share: document.least_share,
      ignore: document.ignore + earlier.ignore,
    }

    expect total_of([document.report().tally, other.report().tally]) == joined.report().tally
  })
}

test "marking an ignored region changes nothing but the count of what's ignored" (seed: u64) {
  for_documents(seed, (document, edit rng) => {
    wholes = document.ignore
      .filter(each => each.start < each.end)
      .map(each => Span { start: each.start, end: each.end, label: "a" })

    parts =
      random_spans(edit rng, 20, 16).filter(span => document.units(span.start, span.end).is_empty())
    extra = wholes + parts

    before = document.report()
    after = Document {
      ..document,
      references: document.references + extra,
      predictions: document.predictions + extra,
    }.report()

    expect after.references == before.references + List.filled(extra.size, :ignored)
    expect after.predictions == before.predictions + List.filled(extra.size, :ignored)
    expect after.tally.strict() == before.tally.strict()
    expect after.tally.lenient() == before.tally.lenient()
    expect after.tally.starts == before.tally.starts and after.tally.ends == before.tally.ends
    expect after.tally.confusions() == before.tally.confusions()
    expect after.tally.rows() == before.tally.rows()
  })
}

test "with no tolerance, strict hits are the ranges that are in both lists" (seed: u64) {
  for_documents(seed, (document, edit _) => {
    var unused = copy document.predictions
    for span in document.references {
      if unused.find(span) is some(at) { _ = unused.remove(at) }
    }

    hits = Document { ..document, tolerance: 0, ignore: [] }.report().tally.strict().hits
    expect hits == document.predictions.size - unused.size
  })
}

test "a copy of the reference is perfect" (seed: u64) {
  for_documents(seed, (document, edit _) => {
    strict = Document { ..document, predictions: document.references }.report().tally.strict()
    expect strict.hits == strict.references and strict.hits == strict.predictions
  })
}

test "each lenient score is between the strict one and 1" (seed: u64) {
  for_documents(seed, (document, edit _) => {
    tally = document.report().tally
    expect_in_order(tally.strict(), tally.lenient())
    for row in tally.rows() { expect_in_order(row.strict(), row.lenient()) }
    expect_averages_in_order(tally.strict_macro(), tally.lenient_macro())
  })
}

test "raising the least share changes only the lenient scores, and never raises one" (seed: u64) {
  for_documents(seed, (document, edit rng) => {
    raised = document.least_share + rng.below(101 - document.least_share)
    (before, after) = (document.report(), Document { ..document, least_share: raised }.report())
    expect after.references == before.references and after.predictions == before.predictions

    (low, high) = (after.tally, before.tally)
    expect low.counts == high.counts and low.confusions() == high.confusions()
    expect low.starts == high.starts and low.ends == high.ends
    expect low.strict() == high.strict() and low.strict_macro() == high.strict_macro()
    expect low.rows().map(row => LabelRow { ..row, below_share: 0 })
      == high.rows().map(row => LabelRow { ..row, below_share: 0 })

    expect_in_order(low.lenient(), high.lenient())
    for i, row in low.rows() { expect_in_order(row.lenient(), high.rows()[i].lenient()) }
    expect_averages_in_order(low.lenient_macro(), high.lenient_macro())
  })
}

fn expect_averages_in_order(low: MacroAverage?, high: MacroAverage?) {
  if low is some(a) {
    expect high is some(b)
      and 0.0 <= a.precision <= b.precision <= 1.0
      and 0.0 <= a.recall <= b.recall <= 1.0
      and 0.0 <= a.f1 <= b.f1 <= 1.0
  }
}

fn expect_in_order(low: Score, high: Score) {
  expect 0.0 <= (low.precision() else 0.0) <= (high.precision() else 0.0) <= 1.0
  expect 0.0 <= (low.recall() else 0.0) <= (high.recall() else 0.0) <= 1.0
  expect 0.0 <= (low.f1() else 0.0) <= (high.f1() else 0.0) <= 1.0
}
