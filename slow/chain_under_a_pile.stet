// Times the slowest known shape that's only ten deep, which README.md says takes about a minute.
import stretches { Span }

const n = 1_000_000

data WrongAnswer { hits: Int }

fn main() {
  growing = List.filled_by(n, i => span(2 * i * i, 2 * (i + 1) * (i + 1)))
  covering = List.filled(9, span(0, 2 * n * n))
  straddling = List.filled_by(n, i => span(2 * i * (i + 1), 2 * (i + 1) * (i + 2)))

  started = Clock.monotonic()
  hits = stretches.compare(growing + covering, straddling).tally.lenient().hits
  Console.print("{hits} hits in {Clock.monotonic() - started}")
  if hits != n { fail WrongAnswer { hits } }
}

fn span(start: Int, end: Int) -> Span { Span { start, end, label: "a" } }
