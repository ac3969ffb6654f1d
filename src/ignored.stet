// The regions that aren't scored. They're cut out of the document, and what's left closes up, so
// that no length, overlap or distance between edges includes any of them.
part proofs/ignored

// From `start` up to but not including `end`.
pub data Region { start: Int, end: Int }

// The cuts are in order, neither overlap nor touch, and hold just the units that the regions do.
pub type Ignored { cuts: List<Cut>, pub readonly regions: ProofOnly<List<Region>> }
  claim are_apart(@cuts) and have_running_totals(@cuts)
  claim every unit: Int { is_cut(@cuts, unit) == is_ignored(@regions, unit) }

// `removed` is the length of this cut and all those before it.
data Cut { start: Int, end: Int, removed: i128 }

// Where a cut's two sides meet once the document has closed up.
fn Cut.seam(self) -> i128 { @end - @removed }

pub fn Ignored.new(regions: [Region]) -> Ignored {
  claim result.regions == regions

  var cuts = List<Cut>(), removed = i128(0)
  sorted = regions.sorted_by(region => region.start)
  for at, region in sorted {
    invariant removed == removed_by(cuts, cuts.size)
    invariant cuts.is_empty() or at == sorted.size or cuts[cuts.size - 1].start <= sorted[at].start
    invariant every unit: Int { is_cut(cuts, unit) == is_ignored(sorted[..at], unit) }

    if region.end <= region.start { continue }
    if edit cuts.last() is some(last) and region.start <= last.end {
      if region.end <= last.end { continue }
      removed += i128(region.end) - last.end
      last = Cut { start: last.start, end: region.end, removed }
    } else {
      removed += i128(region.end) - region.start
      cuts.push(Cut { start: region.start, end: region.end, removed })
    }
  }

  Ignored { cuts, regions: proof_only(regions) }
}

// Where a position is once the regions have been cut out.
pub fn Ignored.closed_up(self, position: Int) -> Int {
  claim result == position_once_cut(@regions, position)

  count = @cuts.partition_point(cut => cut.start < position)
  proof counts_up_to(self, count, position)
  cut = @cuts.get(count - 1) else return position
  Int(max(position, cut.end) - cut.removed)
}

// Whether a range overlaps a region, and neither edge sticks out of it by more than the tolerance.
// What's in other regions doesn't count as sticking out.
pub fn Ignored.nearly_covers(self, start: Int, end: Int, tolerance: Int) -> Bool {
  proved require start < end and tolerance >= 0
  claim result == is_nearly_ignored(@regions, start, end, tolerance)

  // Of the cuts that are near enough to the start, the last one is nearest to the end.
  (from, to) = (@closed_up(start), @closed_up(end))
  proof seams_are_in_order(self)
  count = @cuts.partition_point(cut => cut.start < end and cut.seam() - from <= tolerance)
  proof last_cut_decides(self, count, start, end, tolerance)
  cut = @cuts.get(count - 1) else return false
  start < cut.end and to - cut.seam() <= tolerance
}

pub spec fn is_ignored(regions: [Region], unit: Int) -> Bool {
  any region in regions { region.start <= unit < region.end }
}

// How many of the units in from..to aren't ignored.
pub spec fn kept_units(regions: [Region], from: Int, to: Int) -> Int {
  decreases to - from
  claim 0 <= result <= max(to - from, 0)

  if to <= from { return 0 }
  kept_units(regions, from, to - 1) + Int(not is_ignored(regions, to - 1))
}

// The lowest position stays where it is, and the units that are kept follow it with no gaps.
pub spec fn position_once_cut(regions: [Region], position: Int) -> Int {
  Int.min_value() + kept_units(regions, Int.min_value(), position)
}

// Whether one of a range's units is ignored, and is within the tolerance of both its edges.
pub spec fn is_nearly_ignored(regions: [Region], start: Int, end: Int, tolerance: Int) -> Bool {
  any unit in start..end {
    is_ignored(regions, unit)
      and kept_units(regions, start, unit) <= tolerance
      and kept_units(regions, unit, end) <= tolerance
  }
}

pub spec fn is_all_ignored(regions: [Region], from: Int, to: Int) -> Bool {
  every unit in from..to { is_ignored(regions, unit) }
}
