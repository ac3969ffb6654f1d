// Tallies that are checked both as numbers and in the summary.
import stretches { Layers, Region, Tally, compare }
import ./helpers { span, times, total_of }

// Each category has a different count, so that none can stand in for another.
pub fn mixed_tally() -> Tally {
  middle = [Region { start: 0, end: 9 }]
  pieces = List.filled_by(9, i => span(i, i + 1))
  documents = [
    (1, compare([span(0, 9)], [span(0, 9)])),
    (3, compare([span(0, 9)], [span(0, 8)])),
    (3, compare([span(0, 9)], [span(0, 9, "b")])),
    (4, compare([span(0, 9)], [span(0, 8, "b")])),
    (1, compare(pieces[..3], [span(0, 9)])),
    (6, compare([span(0, 9)], [])),
    (7, compare([span(0, 9)], [], ignore: middle)),
    (1, compare([span(0, 9)], pieces)),
    (9, compare([], [span(0, 9)])),
    (10, compare([], [span(0, 9)], ignore: middle)),
  ]

  total_of(documents.map(((count, report)) => times(count, report.tally)))
}

pub fn four_labels() -> Tally {
  compare(
    [span(0, 10, "person"), span(20, 30, "person"), span(40, 50, "place"), span(60, 70, "org")],
    [span(0, 10, "person"), span(18, 30, "person"), span(40, 50, "org"), span(80, 90, "date")],
  ).tally
}

pub fn two_documents(is_swapped: Bool) -> Tally {
  first = compare([span(0, 10)], [span(0, 10)]).tally
  second = compare(
    [span(0, 10), span(20, 30), span(40, 50), span(60, 70, "b")],
    [span(60, 70, "b"), span(80, 90, "b")],
  ).tally

  total_of(if is_swapped { [second, first] } else { [first, second] })
}

pub fn two_labels(layers: Layers, least_share: Int) -> Tally {
  compare(
    [span(0, 100), span(200, 300), span(400, 500, "b"), span(600, 700, "b")],
    [span(1, 101), span(200, 260), span(400, 430, "b"), span(600, 700)],
    tolerance: 2,
    layers: layers,
    least_share: least_share,
  ).tally
}
