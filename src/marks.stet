// Ranges in the form that's compared, and a sweep that finds which of them overlap.

// Covers start..end. Any Int is a position, so lengths and distances are i128s.
// A range that's wholly ignored has no length here. `is_excusable` says that one is ignored if it
// finds no partner.
pub data Mark { start: Int, end: Int, label: Str, is_excusable: Bool = false }

pub fn Mark.length(self) -> i128 { i128(@end) - @start }

pub fn overlap(a: Mark, b: Mark) -> i128 { max(i128(min(a.end, b.end)) - max(a.start, b.start), 0) }

// How far each edge of a prediction is after the reference's. It's negative if the edge is early.
pub fn shifts(reference: Mark, prediction: Mark) -> (i128, i128) {
  (i128(prediction.start) - reference.start, i128(prediction.end) - reference.end)
}

// The references or the predictions. `marks` is in the caller's order, and `order` has their
// indexes by position. Whatever can meet a tie goes through `order`, so that no result depends on
// how the caller listed the ranges.
pub type Side { pub readonly marks: List<Mark>, pub readonly order: List<Size> }

pub fn Side.new(take marks: List<Mark>) -> Side {
  var order = List<Size>.filled_by(marks.size, index => index)
  order.sort_by(index => {
    mark = marks[index]
    (mark.start, mark.end, mark.label, mark.is_excusable)
  })

  Side { marks, order }
}

// For each of this side's marks, the indexes of the other side's marks that overlap it, by
// position. It takes time in proportion to the marks and the overlaps.
pub fn Side.neighbors(self, other: Side) -> List<List<Size>> {
  var neighbors = List.filled(@marks.size, List<Size>())

  // `open` has the marks of other.order[..next] that haven't ended yet.
  var open = List<Size>(), next = 0
  for index in @order {
    mark = @marks[index]
    while next < other.order.size and other.marks[other.order[next]].start <= mark.start {
      open.push(other.order[next])
      next += 1
    }

    if mark.length() <= 0 { continue }
    open.retain(each => other.marks[each].end > mark.start)

    var found = copy open
    for each in other.order[next..] {
      if other.marks[each].start >= mark.end { break }
      if other.marks[each].length() > 0 { found.push(each) }
    }

    neighbors[index] = found
  }

  neighbors
}
