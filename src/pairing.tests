import random

fn side(ranges: [(Int, Int, Str)]) -> Side {
  Side(ranges.map(((start, end, label)) => Mark { start, end, label }), _ => (0, 0))
}

fn pair_sides(references: Side, predictions: Side, tolerance: Int) -> Pairing {
  pair(references, predictions, references.neighbors(predictions), tolerance)
}

fn partners(references: [(Int, Int, Str)], predictions: [(Int, Int, Str)]) -> List<Size?> {
  pair_sides(side(references), side(predictions), 0).of_references
}

test "taking the largest overlap first would lose" {
  expect partners([(0, 10, "a"), (10, 20, "a")], [(0, 4, "a"), (4, 15, "a")]) == [0, 1]
}

test "more overlap beats the right label" {
  expect partners([(0, 10, "a")], [(0, 4, "a"), (4, 10, "b")]) == [1]
}

test "a tie in overlap goes to the right label, and then to the closer edges" {
  expect partners([(0, 10, "b")], [(0, 10, "a"), (0, 30, "b")]) == [1]
  expect partners([(5, 10, "a")], [(0, 10, "a"), (5, 12, "a")]) == [1]
}

test "a tie in overlap goes to a correct pair before closer edges" {
  predictions = side([(10, 23, "a"), (8, 22, "a")])
  expect pair_sides(side([(10, 20, "a")]), predictions, 2).of_references == [1]
}

test "closeness adds the distance between the starts to that between the ends" {
  // The winner has the further end, the further start, and then the furthest edge of all.
  expect partners([(10, 20, "a")], [(5, 20, "a"), (10, 22, "a")]) == [1]
  expect partners([(10, 20, "a")], [(9, 29, "a"), (7, 21, "a")]) == [1]
  expect partners([(10, 20, "a")], [(7, 23, "a"), (10, 25, "a")]) == [1]
}

test "ranges that only touch aren't paired" {
  expect partners([(0, 1, "a")], [(1, 2, "a")]) == [none]
}

test "each edge may be off by the tolerance, and no more" {
  reference = Mark { start: 10, end: 20, label: "a" }
  start = each(-3..=3)
  end = each(-3..=3)
  is_close = start.abs() < 3 and end.abs() < 3
  same = Mark { start: 10 + start, end: 20 + end, label: "a" }
  other = Mark { ..same, label: "A" }
  expect fit(reference, same, 2) == if is_close { :correct } else { :loose_edges }
  expect fit(reference, other, 2) == if is_close { :wrong_label } else { :wrong_label_and_edges }
}

test "shuffling keeps every item" {
  items = List<Size>.filled_by(each(0..3) * block_size + each(0..20), i => i)
  var order = List<Size>()
  add_shuffled(items, edit order)
  expect order.sorted() == items
}

// How many times the solver weighs an overlap, on average. Unlike a time, it's the same on any
// machine.
fn work_per_overlap(references: Side, predictions: Side) -> Int {
  options = references.neighbors(predictions)
  order = placing_order(references, predictions, options)
  var work = 0
  _ = assignment.solve(order, options, predictions.marks.size, (row, column) => {
    work += 1
    weigh(references.marks[row], predictions.marks[column], 0)
  })

  work / max(options.sum(each => each.size), 1)
}

// With a few thousand ranges, work that grows as their square is in the hundreds.
const most_work = 50

fn evenly(count: Size, stride: Int, length: Int, from: Int = 0) -> List<(Int, Int, Str)> {
  List<(Int, Int, Str)>.filled_by(count, i => (from + stride * i, from + stride * i + length, "a"))
}

test "one long reference isn't searched again for each name under it" {
  references = evenly(1, 0, 80_000) + evenly(4000, 20, 10, from: 5)
  expect work_per_overlap(side(references), side(evenly(2000, 40, 40))) <= most_work
}

test "nor is it searched for each phrase that could just as well take a word's place" {
  whole = evenly(1, 0, 200_000)
  references = whole + evenly(4000, 40, 20) + evenly(16_000, 10, 5, from: 5)
  expect work_per_overlap(side(references), side(whole + evenly(4000, 40, 60))) <= most_work
}

// Up to three series of ranges, such as words, sections and a whole document. Those in a series may
// be apart, end to end or overlapping, and with a bend they get steadily longer or shorter.
fn random_series(bend: Int, edit rng: random.Rng) -> Side {
  var ranges = List<(Int, Int, Str)>()
  for _ in 0..=rng.below(3) {
    count = [1, 1, 20, 500, 1000, 2000, 2000, 2001][rng.below(8)]
    quarter = 25_000_000 / count
    ranges.append(
      evenly(count, 4 * quarter, (1 + rng.below(8)) * quarter, from: (rng.below(5) - 2) * quarter)
    )
  }

  side(ranges.map(((start, end, label)) => (bent(start, bend), bent(end, bend), label)))
}

fn bent(position: Int, bend: Int) -> Int { position * (600_000_000 + bend * position) }

test "the solver's work keeps in step with the overlaps, however ranges are nested" (seed: u64) {
  var rng = random.new(seed)
  bend = rng.below(3) - 1
  expect work_per_overlap(random_series(bend, edit rng), random_series(bend, edit rng)) <= most_work
}

// One range over the whole document, and series whose edges are on a grid, so that most moves tie.
fn tied_series(count: Int, edit rng: random.Rng) -> Side {
  var ranges = evenly(1, 0, 200_000)
  for _ in 0..count {
    stride = [10, 20, 40][rng.below(3)]
    length = 5 * (1 + rng.below(3 * stride / 10))
    ranges.append(evenly(160_000 / stride, stride, length, from: 5 * rng.below(4)))
  }

  side(ranges)
}

test "it does so too when both sides have a long range, and most moves tie" (seed: u64) {
  set_time_limit(120s)
  var rng = random.new(seed)
  expect work_per_overlap(tied_series(2, edit rng), tied_series(1, edit rng)) <= most_work
}
