// Compares large documents of the shapes that are hard to pair, and prints how long each took. An
// argument multiplies their sizes.
import random
import stretches { Layers, Region, Span, Tally }

data WrongAnswer { shape: Text }
data TooSlow { shape: Text }

fn main() {
  scale = if Env.args() is [arg] { arg.to_int() else panic("the scale is a number") } else { 1 }
  n = 100_000 * scale
  var rng = random.new(1)

  names = spans(n, i => (20 * i, 20 * i + 10))
  run("names", names, names, hits: n)

  gaps = List.filled_by(n, i => Region { start: 20 * i + 10, end: 20 * i + 20 })
  run("ignored gaps", names, spans(n, i => (20 * i, 20 * i + 15)), hits: n, ignore: gaps)

  // Nothing overlaps here, once the region is cut out. The shortest prediction is excused.
  across = spans(n, i => (-1 - i, 20 * n + 1))
  run(
    "ignored names under a pile",
    names,
    across,
    hits: 0,
    ignore: [Region { start: 0, end: 20 * n }],
    ignored: (n, 1),
  )

  // Each range overlaps two of the other side's, so the whole document is one chain.
  frames = spans(n, i => (10 * i, 10 * i + 10))
  run("tied chain", frames, spans(n, i => (10 * i + 5, 10 * i + 15)), hits: n)
  growing = spans(n, i => (2 * i * i, 2 * (i + 1) * (i + 1)))
  straddling = spans(n, i => (2 * i * (i + 1), 2 * (i + 1) * (i + 2)))
  run("growing chain", growing, straddling, hits: n)
  run("speech", turns(n, edit rng), turns(n, edit rng))
  run("ten speakers at once", crowd(n, edit rng), crowd(n, edit rng))

  whole = spans(1, _ => (0, 20 * n))
  run("one long prediction", names, whole, hits: 1)
  run("one long reference", whole, names, hits: 1)
  run("speech under one long reference", turns(n, edit rng) + whole, turns(n, edit rng))
  run("speech under one long prediction", turns(n, edit rng), turns(n, edit rng) + whole)
  around = spans(1, _ => (-1, 20 * n))
  wide_frames = spans(n / 2, i => (40 * i, 40 * i + 40))
  run("frames over names and one long reference", names + around, wide_frames, hits: n / 2)

  // Every range overlaps all of the other side's.
  pile = 300 * scale
  same = spans(pile, _ => (0, 10))
  run("repeats", same, same, hits: pile)
  windows = spans(pile, i => (i, i + 3 * pile))
  run("sliding", windows, spans(pile, i => (2 * i, i + 3 * pile + i * i % 97)), hits: pile)
  scattered = spans(2 * pile, _ => (-rng.below(9999) - 1, rng.below(9999) + 1))
  run("scattered", scattered[..pile], scattered[pile..], hits: pile)
  run(
    "nested",
    spans(pile, i => (-i - 1, i + 1)),
    spans(pile, i => (-2 * i - 1, i + 2)),
    hits: pile,
  )

  run_many_labels()
}

// This is always at full size, since work that grows as labels times documents only shows there.
fn run_many_labels() {
  n = 1_000_000
  label_count = n / 10
  in_turn = List.filled_by(n, i => Span {
    start: 20 * i,
    end: 20 * i + 10,
    label: speaker(i % label_count),
  })

  at_once = List.filled_by(n, i => {
    start = 20 * (i / label_count)
    Span { start, end: start + 10, label: speaker(i % label_count) }
  })

  couples = Layers.of_groups(List<List<Text>>.filled_by(label_count / 2, i => [
    speaker(2 * i),
    speaker(2 * i + 1),
  ]))
  for document_size in [n, 10] {
    run_labeled("speakers in turn", in_turn, :one, document_size)
    run_labeled("speakers at once, a layer each", at_once, :per_label, document_size)
    run_labeled("speakers at once, in couples", at_once, couples, document_size)
    run_least_share(in_turn, document_size)
  }
}

// Every other prediction has just half of its reference, and the rest fall short of that.
fn run_least_share(references: [Span], document_size: Size) {
  shape = "speakers cut short, at 50%, {document_size} to a document"
  predictions = List.filled_by(references.size, i => Span {
    ..references[i],
    end: references[i].start + 5 - i % 2,
  })

  started = Clock.monotonic()
  var total = Tally()
  for from in 0..references.size by document_size {
    to = from + document_size
    total.add(stretches.compare(references[from..to], predictions[from..to], least_share: 50).tally)
  }

  hits = total.rows().sum(row => row.lenient().hits)
  report_time(shape, hits, Clock.monotonic() - started)
  if hits != references.size / 2 or hits != total.lenient().hits { fail WrongAnswer { shape } }
}

fn speaker(number: Int) -> Text { "speaker {number}" }

// Compares the ranges with themselves, a document at a time, and writes the total's summary.
fn run_labeled(name: Str, ranges: [Span], layers: Layers, document_size: Size) {
  shape = "{name}, {document_size} to a document"
  started = Clock.monotonic()
  var total = Tally()
  for document in ranges.chunks(document_size) {
    total.add(stretches.compare(document, document, layers: layers).tally)
  }

  lines = stretches.summary(total).lines().count(line => line.starts_with("speaker"))
  report_time(shape, total.strict().hits, Clock.monotonic() - started)
  if total.strict().hits != ranges.size or lines != ranges.size / 10 { fail WrongAnswer { shape } }
}

fn report_time(shape: Str, hits: Int, elapsed: Duration) {
  Console.print("{shape}: {hits} hits in {elapsed}")

  // At the usual size, each shape takes a second or two at most.
  if Env.args().is_empty() and elapsed > 20s { fail TooSlow { shape } }
}

fn spans(count: Size, edges: fn(Int) -> (Int, Int)) -> List<Span> {
  List.filled_by(count, i => {
    (start, end) = edges(i)
    Span { start, end, label: "a" }
  })
}

// Turns of random lengths, with no gaps between them.
fn turns(count: Size, edit rng: random.Rng) -> List<Span> {
  var at = 0
  spans(count, _ => {
    start = at
    at += 1 + rng.below(39)
    (start, at)
  })
}

fn crowd(count: Size, edit rng: random.Rng) -> List<Span> {
  var all = List<Span>()
  for _ in 0..10 { all.append(turns(count / 10, edit rng)) }
  all
}

// `ignored` is how many references and predictions should be left out of the score.
fn run(
  shape: Str,
  references: [Span],
  predictions: [Span],
  hits: Int? = none,
  ignore: [Region] = [],
  ignored: (Int, Int) = (0, 0),
) {
  started = Clock.monotonic()
  score = stretches.compare(references, predictions, 1, ignore).tally.lenient()
  report_time(shape, score.hits, Clock.monotonic() - started)

  is_complete = score.references == references.size - ignored.0
    and score.predictions == predictions.size - ignored.1
  if not is_complete or (hits is some(expected) and score.hits != expected) {
    fail WrongAnswer { shape }
  }
}
