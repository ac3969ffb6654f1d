// Ranges in the form that's compared, and a sweep that finds which of them overlap.

// Covers start..end. Any Int is a position, so lengths and distances are i128s.
// A range that's wholly ignored has no length here. `is_excusable` says that one is ignored if it
// finds no partner.
pub data Mark { start: Int, end: Int, label: Str, layer: Size = 0, is_excusable: Bool = false }

// A layer, and a position in it. Points are ordered as if the layers were laid end to end, so a
// sweep is done with one layer before it meets the next.
pub type Point = (Size, Int)

pub fn Mark.from(self) -> Point { (@layer, @start) }

pub fn Mark.to(self) -> Point { (@layer, @end) }

pub fn Mark.length(self) -> i128 { i128(@end) - @start }

// How many units two marks have in common. Marks in different layers have none.
pub fn overlap(a: Mark, b: Mark) -> i128 {
  spec first = max(a.start, b.start)

  claim result >= 0
  claim every unit: Int {
    (a.layer == b.layer and a.start <= unit < a.end and b.start <= unit < b.end)
      == (first <= unit < first + result)
  }

  if a.layer != b.layer { return 0 }
  max(i128(min(a.end, b.end)) - max(a.start, b.start), 0)
}

// Whether two marks have at least `percent` percent of the units that they cover in common.
pub fn reaches_share(a: Mark, b: Mark, percent: Int) -> Bool {
  claim result == not is_below_share(a, b, percent)

  common = overlap(a, b)
  100 * common >= percent * (a.length() + b.length() - common)
}

// How far each edge of a prediction is after the reference's. It's negative if the edge is early.
pub fn shifts(reference: Mark, prediction: Mark) -> (i128, i128) {
  (i128(prediction.start) - reference.start, i128(prediction.end) - reference.end)
}

// The references or the predictions. `marks` is in the caller's order, and `order` has their
// indexes by layer and position. Whatever can meet a tie goes through `order`, so that no result
// depends on how the caller listed the ranges. It leaves out the marks with no length, which
// overlap nothing and would only slow a sweep.
pub type Side { pub readonly marks: List<Mark>, pub readonly order: List<Size> }
  claim every index in @order { index < @marks.size }
  claim every index in 0..@marks.size { @order.has(index) == (@marks[index].length() > 0) }
  claim every j in 0..@order.size {
    every i in 0..j { @marks[@order[i]].from() <= @marks[@order[j]].from() }
  }

// `uncut_edges` gives a mark's edges as the caller had them, by its index. They tell apart two
// ranges that differ only in what's ignored.
pub fn Side.new(take marks: List<Mark>, uncut_edges: fn(Size) -> (Int, Int)) -> Side {
  claim result.marks == old marks

  var order = List<Size>.filled_by(marks.size, index => index)
  order.retain(index => marks[index].length() > 0)

  // The key has all of a range, so only exact repeats are left in the caller's order.
  order.sort_by(index => {
    mark = marks[index]
    (mark.layer, mark.start, mark.end, mark.label, uncut_edges(index))
  })

  Side { marks, order }
}

// For each mark of either side, the indexes of the other side's marks that overlap it.
pub data Neighbors { of_references: List<List<Size>>, of_predictions: List<List<Size>> }

// For each of this side's marks, the indexes of the other side's marks that overlap it, by
// position. It takes time in proportion to the marks and the overlaps.
pub fn Side.neighbors(self, other: Side) -> List<List<Size>> {
  claim result.size == @marks.size
  claim every i, mark in @marks { lists_all(result[i], mark, other.marks) }
  claim every i, mark in @marks { lists_only(result[i], mark, other.marks) }

  var neighbors = List.filled(@marks.size, List<Size>())

  var open = List<Size>(), next = 0
  for at, index in @order {
    // `open` has the marks of other.order[..next] that haven't ended yet.
    invariant at == @order.size or other.has_open(open, next, @marks[@order[at]].from())
    invariant every k in 0..at {
      lists_all(neighbors[@order[k]], @marks[@order[k]], other.marks)
    }

    mark = @marks[index]
    next = other.advance(edit open, next, mark.from())
    neighbors[index] = other.overlapping(mark, open, next)
  }

  neighbors
}

// Moves a sweep on to a point, and returns how many marks have started by then.
fn Side.advance(self, edit open: List<Size>, started: Size, point: Point) -> Size {
  proved require started <= @order.size and @has_open(open, started, point)
  proved require @have_started(open, point)
  claim result <= @order.size and @has_open(open, result, point)
  claim @have_started(open, point) and every index in open { @marks[index].to() > point }
  claim result == @order.size or @marks[@order[result]].from() > point

  var next = started
  while next < @order.size and @marks[@order[next]].from() <= point {
    open.push(@order[next])
    next += 1
  }

  open.retain(index => @marks[index].to() > point)
  next
}

// The marks that are open where `mark` starts, and then those that start inside it.
fn Side.overlapping(self, mark: Mark, open: [Size], started: Size) -> List<Size> {
  proved require started <= @order.size and @has_open(open, started, mark.from())
  proved require started == @order.size or @marks[@order[started]].from() > mark.from()
  proved require lists_only(open, mark, @marks)
  claim lists_all(result, mark, @marks) and lists_only(result, mark, @marks)

  var found = copy open, next = started
  while next < @order.size and @marks[@order[next]].from() < mark.to() {
    found.push(@order[next])
    next += 1
  }

  found
}

// Whether `open` includes each of the first `count` marks that goes on past a point.
spec fn Side.has_open(self, open: [Size], count: Int, point: Point) -> Bool {
  every k, index in @order {
    if k < count and @marks[index].to() > point { open.has(index) }
  }
}

// Whether each of these marks starts at or before a point.
spec fn Side.have_started(self, indexes: [Size], point: Point) -> Bool {
  every index in indexes { index < @marks.size and @marks[index].from() <= point }
}

pub spec fn is_below_share(a: Mark, b: Mark, percent: Int) -> Bool {
  100 * overlap(a, b) < percent * (a.end - a.start + b.end - b.start - overlap(a, b))
}

pub spec fn Neighbors.are_of(self, references: [Mark], predictions: [Mark]) -> Bool {
  list_overlaps(@of_references, references, predictions)
    and list_overlaps(@of_predictions, predictions, references)
}

// Whether there's a list for each mark, of just the others that overlap it.
pub spec fn list_overlaps(lists: [List<Size>], marks: [Mark], others: [Mark]) -> Bool {
  lists.size == marks.size and every i, mark in marks {
    lists_all(lists[i], mark, others) and lists_only(lists[i], mark, others)
  }
}

// Whether each of `indexes` is one of the others that overlaps a mark.
pub spec fn lists_only(indexes: [Size], mark: Mark, others: [Mark]) -> Bool {
  every j in indexes { j < others.size and overlap(mark, others[j]) > 0 }
}

// Whether `indexes` includes each of the others that overlaps a mark.
pub spec fn lists_all(indexes: [Size], mark: Mark, others: [Mark]) -> Bool {
  every j, other in others {
    if overlap(mark, other) > 0 { indexes.has(j) }
  }
}
