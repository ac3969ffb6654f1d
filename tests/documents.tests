// Draws the documents for tests/model.tests and tests/laws.tests.
import random
import stretches { Layers, Region, Report, Span, compare }

// Every position of a `random_document` is below this.
pub const page_size = 24
pub const labels: List<Text> = ["a", "b", "c", "d"]

pub data Document {
  references: List<Span>,
  predictions: List<Span>,
  tolerance: Int,
  ignore: List<Region>,
  layers: Layering = :one,
  least_share: Int = 0,
}

pub type Layering = one | per_label | groups(List<List<Text>>)

pub fn Document.report(self) -> Report {
  layers: Layers = match @layers {
    :one => :one
    :per_label => :per_label
    :groups(groups) => Layers.of_groups(groups)
  }

  compare(@references, @predictions, @tolerance, @ignore, layers, @least_share) catch e {
    panic("{e}")
  }
}

pub fn Document.layer(self, label: Str) -> Text {
  match @layers {
    :one => "all"
    :per_label => label
    :groups(groups) =>
      groups.first_where(group => group.has(label)).map(group => "{group}") else "unlisted"
  }
}

pub fn Document.is_ignored(self, unit: Int) -> Bool {
  @ignore.any(each => each.start <= unit < each.end)
}

// The units from `start` up to `end` that aren't ignored.
pub fn Document.units(self, start: Int, end: Int) -> List<Int> {
  List
    .filled_by(page_size, unit => unit)
    .filter(unit => start <= unit < end and not @is_ignored(unit))
}

pub fn indexes_where(spans: [Span], is_wanted: fn(Span) -> Bool) -> List<Size> {
  List<Size>.filled_by(spans.size, index => index).filter(index => is_wanted(spans[index]))
}

// Small and crowded, so that nesting, repeats and ties are common.
pub fn random_document(edit rng: random.Rng) -> Document {
  width = 2 + rng.below(15)
  Document {
    references: random_spans(edit rng, rng.below(6), width),
    predictions: random_spans(edit rng, rng.below(6), width),
    tolerance: rng.below(3),
    ignore: random_spans(edit rng, rng.below(3), width).map(span => {
      Region { start: span.start, end: (span.start + span.end) / 2 }
    }),
  }
}

pub fn long_document(edit rng: random.Rng) -> Document {
  Document {
    references: random_spans(edit rng, 60, 80),
    predictions: random_spans(edit rng, 60, 80),
    tolerance: rng.below(3),
    ignore: random_spans(edit rng, 5, 80).map(span => Region { start: span.start, end: span.end }),
  }
}

pub fn random_spans(edit rng: random.Rng, count: Int, width: Int) -> List<Span> {
  List.filled_by(count, _ => {
    start = rng.below(width)
    Span { start, end: start + 1 + rng.below(8), label: if rng.below(3) == 0 { "b" } else { "a" } }
  })
}

pub fn for_documents(seed: u64, check: fn(Document, edit random.Rng)) {
  var rng = random.new(seed)
  for _ in 0..20 {
    document = random_document(edit rng)
    check(document, edit rng)
    layered = in_layers(document, edit rng)
    check(layered, edit rng)
    check(with_a_share(if rng.below(2) == 0 { document } else { layered }, edit rng), edit rng)
  }
}

// Half are multiples of 25, which short ranges often meet exactly.
pub fn with_a_share(document: Document, edit rng: random.Rng) -> Document {
  Document {
    ..document,
    least_share: if rng.below(2) == 0 { 25 * rng.below(5) } else { rng.below(101) },
  }
}

// The same ranges, with more labels and in several layers.
pub fn in_layers(document: Document, edit rng: random.Rng) -> Document {
  Document {
    ..document,
    references: relabeled(document.references, edit rng),
    predictions: relabeled(document.predictions, edit rng),
    layers: if rng.below(3) == 0 { :per_label } else { :groups(random_groups(edit rng)) },
  }
}

// Either group may be empty, and some labels may be in neither.
fn random_groups(edit rng: random.Rng) -> List<List<Text>> {
  var groups = List.filled(3, List<Text>())
  for label in labels { groups[rng.below(3)].push(label) }
  groups[..2]
}

fn relabeled(spans: [Span], edit rng: random.Rng) -> List<Span> {
  spans.map(span => if rng.below(2) == 0 {
    span
  } else {
    Span { ..span, label: labels[rng.below(labels.size)] }
  })
}
