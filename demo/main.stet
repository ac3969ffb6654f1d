// Scores a name tagger on a few sentences. It prints each mistake, and then the totals.
import stretches { Region, Report, Span, Tally }

// Each range is given as its words and its label, and is found in the text.
data Sentence {
  text: Str,
  references: List<(Str, Str)>,
  predictions: List<(Str, Str)>,
  unchecked: Str? = none,
}

fn sentences() -> List<Sentence> {
  [
    Sentence {
      text: "Dr Ada Okafor left the Harbor Trust for Lisbon.",
      references: [("Ada Okafor", "person"), ("Harbor Trust", "org"), ("Lisbon", "place")],
      predictions: [("Dr Ada Okafor", "person"), ("the Harbor Trust", "org"), ("Lisbon.", "place")],
    },
    Sentence {
      text: "On Monday, Jordan met Ms Lindqvist at the Bank of Ghana.",
      references: [("Jordan", "person"), ("Lindqvist", "person"), ("Bank of Ghana", "org")],
      predictions: [
        ("Monday", "person"),
        ("Jordan", "place"),
        ("Ms Lindqvist", "person"),
        ("Bank", "org"),
        ("Ghana", "place"),
      ],
    },
    Sentence {
      text: "Mr Tanaka flew from Oslo to Trinidad, Cuba, with the Red Cross. [Photo: Lee]",
      references: [
        ("Tanaka", "person"),
        ("Oslo", "place"),
        ("Trinidad", "place"),
        ("Cuba", "place"),
        ("Red Cross", "org"),
      ],
      predictions: [
        ("Mr Tanaka", "person"),
        ("Trinidad, Cuba", "place"),
        ("the Red Cross", "org"),
        ("Lee", "person"),
      ],
      unchecked: "[Photo: Lee]",
    },
  ]
}

fn main() {
  var total = Tally()
  for sentence in sentences() {
    references = spans_in(sentence.text, sentence.references)
    predictions = spans_in(sentence.text, sentence.predictions)
    var ignore = List<Region>()
    if sentence.unchecked is some(words) { ignore.push(region_of(sentence.text, words)) }

    report = stretches.compare(references, predictions, tolerance: 1, ignore: ignore)
    print_mistakes(sentence, report)
    total.add(report.tally)
  }

  Console.print(stretches.summary(total))
}

fn region_of(text: Str, words: Str) -> Region {
  start = text.find_bytes(words) else panic("the sentence has these words")
  Region { start, end: start + words.size }
}

fn spans_in(text: Str, marked: [(Str, Str)]) -> List<Span> {
  marked.map(((words, label)) => {
    region = region_of(text, words)
    Span { start: region.start, end: region.end, label }
  })
}

fn print_mistakes(sentence: Sentence, report: Report) {
  Console.print(sentence.text)
  for index, outcome in report.references {
    words = sentence.references[index].0
    match outcome {
      :paired(_, :correct) | :ignored => {}
      :paired(other, fit) => Console.print("  {words}: {fit}, as {sentence.predictions[other].0}")
      :merged(other) => Console.print("  {words}: merged into {sentence.predictions[other].0}")
      :missed => Console.print("  {words}: missed")
    }
  }

  for index, outcome in report.predictions {
    words = sentence.predictions[index].0
    match outcome {
      :paired(_, _) | :ignored => {}
      :split(other) => Console.print("  {words}: split from {sentence.references[other].0}")
      :invented => Console.print("  {words}: invented")
    }
  }

  Console.print("")
}
