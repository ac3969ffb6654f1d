// Makes up detectors whose errors are known, and expects to be told of just those errors. Nothing
// here uses the rule on which pairs are measured, so these tests can find a fault in that rule.
import random
import stretches { Span, compare }
import ./helpers { shifts_of, span }

// Every error is far less than half a range, so it's plain which reference was meant.
const shortest = 40
const worst_error = 4

// They have no gaps, so that an edge that's off runs into a neighbor.
fn turns(edit rng: random.Rng) -> List<Span> {
  var at = 0
  List.filled_by(30, _ => {
    start = at
    at += shortest + rng.below(40)
    span(start, at, if rng.below(2) == 0 { "a" } else { "b" })
  })
}

fn roughly(reference: Span, edit rng: random.Rng) -> Span {
  span(reference.start + error(edit rng), reference.end + error(edit rng), reference.label)
}

fn error(edit rng: random.Rng) -> Int { rng.below(2 * worst_error + 1) - worst_error }

// A detector reports each reference from `fewest` to `most` times. Only a reference that it reports
// once shows where it puts an edge.
fn expect_errors_of_detector(seed: u64, fewest: Int, most: Int) {
  var rng = random.new(seed)
  references = turns(edit rng)
  var predictions = List<Span>(), starts = List<Int>(), ends = List<Int>()
  for reference in references {
    found = List.filled_by(fewest + rng.below(most - fewest + 1), _ => roughly(reference, edit rng))
    predictions.extend(found)
    if found is [only] {
      starts.push(only.start - reference.start)
      ends.push(only.end - reference.end)
    }
  }

  tolerance = rng.below(worst_error + 1)
  tally = compare(references, predictions, tolerance).tally
  expect tally.starts == shifts_of(starts) and tally.ends == shifts_of(ends)

  // With the sides swapped, each miss is an invention, and each error goes the other way.
  swapped = compare(predictions, references, tolerance).tally
  expect swapped.starts == shifts_of(starts.map(shift => -shift))
  expect swapped.ends == shifts_of(ends.map(shift => -shift))
}

test "what a detector misses or invents hides none of its errors" (seed: u64) {
  expect_errors_of_detector(seed, fewest: 0, most: 1)
}

test "what it reports several times adds none" (seed: u64) {
  expect_errors_of_detector(seed, fewest: 1, most: 3)
}

test "a detector that errs equally both ways isn't said to lean" (seed: u64) {
  var rng = random.new(seed)
  half = 1 + rng.below(50)
  count = 1 + rng.below(50)
  inner = List.filled_by(count, i => span(2 * i * half, (2 * i + 2) * half))
  outer = List.filled_by(count + 1, i => span((2 * i - 1) * half, (2 * i + 1) * half))
  tolerance = rng.below(2 * half)
  for report in [compare(inner, outer, tolerance), compare(outer, inner, tolerance)] {
    for edge in [report.tally.starts, report.tally.ends] {
      expect edge.early == edge.late and edge.total == 0
    }
  }
}
