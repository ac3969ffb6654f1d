// Laws that hold of any document, and need no model. Most change a document in some way, and say
// what that may do to its report.
import random
import stretches { LabelRow, MacroAverage, Region, Score, Span, summary }
import ./documents {
  Document, for_documents, in_layers, indexes_where, labels, long_document, page_size,
  random_document, random_spans, with_a_share,
}
import ./helpers { total_of }

test "the rows' scores add up to the tally's" (seed: u64) {
  for_documents(seed, (document, edit rng) => {
    total = total_of([document.report().tally, random_document(edit rng).report().tally])
    expect summed(total.rows().map(row => row.strict())) == total.strict()
    expect summed(total.rows().map(row => row.lenient())) == total.lenient()
  })
}

fn summed(scores: [Score]) -> Score {
  Score {
    hits: scores.sum(score => score.hits),
    references: scores.sum(score => score.references),
    predictions: scores.sum(score => score.predictions),
  }
}

// Names a range without its index. Exact repeats are numbered in the order that they're listed.
fn name(spans: [Span], index: Size) -> Text {
  "{spans[index]} #{spans[..index].count(span => span == spans[index])}"
}

// A line for each range, which says what became of it and names any other range that it points to.
fn Document.outcomes_by_name(self) -> List<Text> {
  report = @report()
  var lines = List<Text>()
  for i, outcome in report.references {
    lines.push(
      "reference {name(@references, i)}: " + match outcome {
        :paired(j, fit) => "{fit} with {name(@predictions, j)}"
        :merged(j) => "merged into {name(@predictions, j)}"
        :missed | :ignored => "{outcome}"
      }
    )
  }

  for j, outcome in report.predictions {
    lines.push(
      "prediction {name(@predictions, j)}: " + match outcome {
        :paired(i, fit) => "{fit} with {name(@references, i)}"
        :split(i) => "split from {name(@references, i)}"
        :invented | :ignored => "{outcome}"
      }
    )
  }

  lines.sorted()
}

fn expect_same_when_shuffled(document: Document, edit rng: random.Rng) {
  var shuffled = copy document
  rng.shuffle(edit shuffled.references)
  rng.shuffle(edit shuffled.predictions)
  rng.shuffle(edit shuffled.ignore)
  expect shuffled.outcomes_by_name() == document.outcomes_by_name()
  expect shuffled.report().tally == document.report().tally
  expect summary(shuffled.report().tally) == summary(document.report().tally)
}

test "the order of the input doesn't matter" (seed: u64) {
  for_documents(seed, (document, edit rng) => expect_same_when_shuffled(document, edit rng))
}

test "nor does it in a document with long chains of ties" (seed: u64) {
  var rng = random.new(seed)
  document = long_document(edit rng)
  expect_same_when_shuffled(document, edit rng)
  expect_same_when_shuffled(in_layers(document, edit rng), edit rng)
  expect_same_when_shuffled(with_a_share(document, edit rng), edit rng)
}

// Random documents seldom have two ranges that differ only in what's ignored.
test "two ranges on one side fare the same in either order, wherever they meet an ignored region" {
  var spans = List<Span>()
  for end in 1..=6 {
    for start in 0..end { spans.push(Span { start, end, label: "a" }) }
  }

  tolerance = each(0, 1)
  ignore: List<Region> = [Region { start: 2, end: 4 }]
  for i, a in spans {
    for b in spans[..i] {
      for other in spans {
        one = Document { references: [a, b], predictions: [other], tolerance, ignore }
        expect Document { ..one, references: [b, a] }.outcomes_by_name() == one.outcomes_by_name()
        two = Document { references: [other], predictions: [a, b], tolerance, ignore }
        expect Document { ..two, predictions: [b, a] }.outcomes_by_name() == two.outcomes_by_name()
      }
    }
  }
}

fn expect_same_when_alone(document: Document) {
  report = document.report()
  for layer in Set.of(labels.map(label => document.layer(label))) {
    these = indexes_where(document.references, span => document.layer(span.label) == layer)
    those = indexes_where(document.predictions, span => document.layer(span.label) == layer)
    alone = Document {
      ..document,
      references: these.map(i => document.references[i]),
      predictions: those.map(j => document.predictions[j]),
      layers: :one,
    }.report()

    for i, outcome in alone.references {
      expect report.references[these[i]] == match outcome {
        :paired(j, fit) => :paired(those[j], fit)
        :merged(j) => :merged(those[j])
        :missed | :ignored => outcome
      }
    }

    for j, outcome in alone.predictions {
      expect report.predictions[those[j]] == match outcome {
        :paired(i, fit) => :paired(these[i], fit)
        :split(i) => :split(these[i])
        :invented | :ignored => outcome
      }
    }
  }
}

test "each layer gets the outcomes that it would get alone" (seed: u64) {
  for_documents(seed, (document, edit _) => expect_same_when_alone(document))
}

test "it does so too with long chains of ties" (seed: u64) {
  var rng = random.new(seed)
  document = long_document(edit rng)
  expect_same_when_alone(in_layers(document, edit rng))
}

// The same document, with each range and region given new edges in place of its start and end.
fn Document.with_edges(self, new_edges: fn(Int, Int) -> (Int, Int)) -> Document {
  var changed = copy self
  for edit span in changed.references { (span.start, span.end) = new_edges(span.start, span.end) }
  for edit span in changed.predictions { (span.start, span.end) = new_edges(span.start, span.end) }
  for edit each in changed.ignore { (each.start, each.end) = new_edges(each.start, each.end) }
  changed
}

fn Document.moved(self, distance: Int) -> Document {
  @with_edges((start, end) => (start + distance, end + distance))
}

test "a document gives the same report at either end of the Ints" (seed: u64) {
  for_documents(seed, (document, edit _) => {
    expect document.moved(Int.min_value()).report() == document.report()
    expect document.moved(Int.max_value() - (page_size - 1)).report() == document.report()
  })
}

test "a document that's stretched over all of the Ints has the same outcomes" (seed: u64) {
  for_documents(seed, (document, edit _) => {
    centered = document.moved(-page_size / 2)
    factor = Int.max_value() / (page_size / 2)
    stretched = Document {
      ..centered.with_edges((start, end) => (start * factor, end * factor)),
      tolerance: centered.tolerance * factor,
    }

    expect stretched.report().references == document.report().references
    expect stretched.report().predictions == document.report().predictions
    expect stretched.report().tally.lenient() == document.report().tally.lenient()
  })
}

// Ties fall differently in the mirror, so this fails if a score is left to chance. There's no least
// share, since a tie may decide whether a pair reaches one.
test "a document has the same scores when it's read from right to left" (seed: u64) {
  var rng = random.new(seed)
  document = long_document(edit rng)
  tally = document.report().tally
  in_mirror = document.with_edges((start, end) => (-end, -start)).report().tally
  expect in_mirror.strict() == tally.strict() and in_mirror.lenient() == tally.lenient()
}

test "how long the ignored regions are makes no difference" (seed: u64) {
  for_documents(seed, (document, edit _) => {
    padded = document.with_edges((start, end) => (document.padded(start), document.padded(end)))
    expect padded.report() == document.report()
  })
}

// Where a position would be if each ignored unit were ten times as long.
fn Document.padded(self, position: Int) -> Int {
  kept = @units(0, position).size
  kept + 10 * (position - kept)
}

test "two documents add up to what they give when they're joined" (seed: u64) {
  for_documents(seed, (document, edit rng) => {
    other = Document {
      ..random_document(edit rng),
      tolerance: document.tolerance,
      layers: document.layers,
      least_share: document.least_share,
    }

    earlier = other.moved(-100)
    joined = Document {
      ..document,
      references: document.references + earlier.references,
      predictions: document.predictions + earlier.predictions,
      ignore: document.ignore + earlier.ignore,
    }

    expect total_of([document.report().tally, other.report().tally]) == joined.report().tally
  })
}

test "marking an ignored region changes nothing but the count of what's ignored" (seed: u64) {
  for_documents(seed, (document, edit rng) => {
    wholes = document.ignore
      .filter(each => each.start < each.end)
      .map(each => Span { start: each.start, end: each.end, label: "a" })

    parts =
      random_spans(edit rng, 20, 16).filter(span => document.units(span.start, span.end).is_empty())
    extra = wholes + parts

    before = document.report()
    after = Document {
      ..document,
      references: document.references + extra,
      predictions: document.predictions + extra,
    }.report()

    expect after.references == before.references + List.filled(extra.size, :ignored)
    expect after.predictions == before.predictions + List.filled(extra.size, :ignored)
    expect after.tally.strict() == before.tally.strict()
    expect after.tally.lenient() == before.tally.lenient()
    expect after.tally.starts == before.tally.starts and after.tally.ends == before.tally.ends
    expect after.tally.confusions() == before.tally.confusions()
    expect after.tally.rows() == before.tally.rows()
  })
}

test "with no tolerance, strict hits are the ranges that are in both lists" (seed: u64) {
  for_documents(seed, (document, edit _) => {
    var unused = copy document.predictions
    for span in document.references {
      if unused.find(span) is some(at) { _ = unused.remove(at) }
    }

    hits = Document { ..document, tolerance: 0, ignore: [] }.report().tally.strict().hits
    expect hits == document.predictions.size - unused.size
  })
}

test "a copy of the reference is perfect" (seed: u64) {
  for_documents(seed, (document, edit _) => {
    strict = Document { ..document, predictions: document.references }.report().tally.strict()
    expect strict.hits == strict.references and strict.hits == strict.predictions
  })
}

test "each lenient score is between the strict one and 1" (seed: u64) {
  for_documents(seed, (document, edit _) => {
    tally = document.report().tally
    expect_in_order(tally.strict(), tally.lenient())
    for row in tally.rows() { expect_in_order(row.strict(), row.lenient()) }
    expect_averages_in_order(tally.strict_macro(), tally.lenient_macro())
  })
}

test "raising the least share changes only the lenient scores, and never raises one" (seed: u64) {
  for_documents(seed, (document, edit rng) => {
    raised = document.least_share + rng.below(101 - document.least_share)
    (before, after) = (document.report(), Document { ..document, least_share: raised }.report())
    expect after.references == before.references and after.predictions == before.predictions

    (low, high) = (after.tally, before.tally)
    expect low.counts == high.counts and low.confusions() == high.confusions()
    expect low.starts == high.starts and low.ends == high.ends
    expect low.strict() == high.strict() and low.strict_macro() == high.strict_macro()
    expect low.rows().map(row => LabelRow { ..row, below_share: 0 })
      == high.rows().map(row => LabelRow { ..row, below_share: 0 })

    expect_in_order(low.lenient(), high.lenient())
    for i, row in low.rows() { expect_in_order(row.lenient(), high.rows()[i].lenient()) }
    expect_averages_in_order(low.lenient_macro(), high.lenient_macro())
  })
}

fn expect_averages_in_order(low: MacroAverage?, high: MacroAverage?) {
  if low is some(a) {
    expect high is some(b)
      and 0.0 <= a.precision <= b.precision <= 1.0
      and 0.0 <= a.recall <= b.recall <= 1.0
      and 0.0 <= a.f1 <= b.f1 <= 1.0
  }
}

fn expect_in_order(low: Score, high: Score) {
  expect 0.0 <= (low.precision() else 0.0) <= (high.precision() else 0.0) <= 1.0
  expect 0.0 <= (low.recall() else 0.0) <= (high.recall() else 0.0) <= 1.0
  expect 0.0 <= (low.f1() else 0.0) <= (high.f1() else 0.0) <= 1.0
}
