// The regions that aren't scored. They're cut out of the document, and what's left closes up, so
// that no length, overlap or distance between edges includes any of them.

// From `start` up to but not including `end`.
pub data Region { start: Int, end: Int }

// The cuts are in order, and neither overlap nor touch.
pub type Ignored { cuts: List<Cut> }

// `removed` is the length of this cut and all those before it.
data Cut { start: Int, end: Int, removed: i128 }

pub fn Ignored.new(regions: [Region]) -> Ignored {
  var cuts = List<Cut>(), removed = i128(0)
  for region in regions.sorted_by(region => region.start) {
    if region.end <= region.start { continue }
    if edit cuts.last() is some(last) and region.start <= last.end {
      if region.end <= last.end { continue }
      removed += i128(region.end) - last.end
      last = Cut { start: last.start, end: region.end, removed }
    } else {
      removed += i128(region.end) - region.start
      cuts.push(Cut { start: region.start, end: region.end, removed })
    }
  }

  Ignored { cuts }
}

// Where a position is once the regions have been cut out.
pub fn Ignored.closed_up(self, position: Int) -> Int {
  cut = @last_starting_before(position) else return position
  Int(max(position, cut.end) - cut.removed)
}

// Whether a range overlaps a region, and neither edge sticks out of it by more than the tolerance.
pub fn Ignored.nearly_covers(self, start: Int, end: Int, tolerance: Int) -> Bool {
  // Of the cuts that start early enough, the last one reaches furthest.
  cut = @last_starting_before(Int(min(i128(start) + tolerance + 1, end))) else return false
  start < cut.end and i128(end) - cut.end <= tolerance
}

fn Ignored.last_starting_before(self, position: Int) -> Cut? {
  @cuts.get(@cuts.partition_point(cut => cut.start < position) - 1)
}
