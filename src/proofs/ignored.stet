// Why the cuts give the same answers as going through the regions a unit at a time.
part of ignored

spec fn are_apart(cuts: [Cut]) -> Bool {
  (every cut in cuts { cut.start < cut.end }) and every j in 0..cuts.size {
    every i in 0..j { cuts[i].end < cuts[j].start }
  }
}

spec fn have_running_totals(cuts: [Cut]) -> Bool {
  every i, cut in cuts { cut.removed == removed_by(cuts, i) + cut.end - cut.start }
}

// The length of the first `count` cuts.
spec fn removed_by(cuts: [Cut], count: Int) -> Int {
  if 0 < count <= cuts.size { cuts[count - 1].removed } else { 0 }
}

spec fn is_cut(cuts: [Cut], unit: Int) -> Bool {
  any cut in cuts { cut.start <= unit < cut.end }
}

proof fn all_are_kept(regions: [Region], from: Int, to: Int) {
  require from <= to, every unit in from..to { not is_ignored(regions, unit) }
  decreases to - from
  claim kept_units(regions, from, to) == to - from

  if from < to { all_are_kept(regions, from, to - 1) }
}

// Goes back from a position to the last of the `count` cuts that start before it, and on from
// there.
proof fn counts_up_to(ignored: Ignored, count: Int, position: Int) {
  spec cuts = ignored.cuts
  spec regions = ignored.regions

  require 0 <= count <= cuts.size, Int.min_value() <= position <= Int.max_value()
  require count == 0 or cuts[count - 1].start < position
  require count == cuts.size or position <= cuts[count].start
  decreases count

  claim position_once_cut(regions, position)
    == if count == 0 {
      position
    } else {
      max(position, cuts[count - 1].end) - cuts[count - 1].removed
    }

  if count > 0 {
    cut = cuts[count - 1]
    end = min(position, cut.end)
    counts_up_to(ignored, count - 1, cut.start)
    all_are_kept(regions, end, position)
  }
}

proof fn cuts_close_up_to_their_seams(ignored: Ignored) {
  claim every i, cut in ignored.cuts {
    every unit in cut.start..cut.end { position_once_cut(ignored.regions, unit) == cut.seam() }
  } by {
    counts_up_to(ignored, if unit == cut.start { i } else { i + 1 }, unit)
  }
}

proof fn seams_are_in_order(ignored: Ignored) {
  spec cuts = ignored.cuts

  claim every j in 0..cuts.size {
    every i in 0..=j { cuts[i].seam() <= cuts[j].seam() }
  }
}

// Of the `count` cuts that come early enough to excuse a range, only the last has to be tried.
proof fn last_cut_decides(ignored: Ignored, count: Int, start: Int, end: Int, tolerance: Int) {
  spec cuts = ignored.cuts
  spec regions = ignored.regions
  spec from = position_once_cut(regions, start)
  spec to = position_once_cut(regions, end)

  require 0 <= count <= cuts.size, Int.min_value() <= start < end <= Int.max_value(), tolerance >= 0
  require count == 0 or (cuts[count - 1].start < end and cuts[count - 1].seam() - from <= tolerance)
  require count == cuts.size or end <= cuts[count].start or cuts[count].seam() - from > tolerance

  claim is_nearly_ignored(regions, start, end, tolerance)
    == (count > 0 and start < cuts[count - 1].end and to - cuts[count - 1].seam() <= tolerance)

  cuts_close_up_to_their_seams(ignored)
  seams_are_in_order(ignored)
  prove every unit in start..end {
    kept_units(regions, start, unit) == position_once_cut(regions, unit) - from
      and kept_units(regions, unit, end) == to - position_once_cut(regions, unit)
  }

  if count > 0 and start < cuts[count - 1].end and to - cuts[count - 1].seam() <= tolerance {
    unit = max(start, cuts[count - 1].start)
    prove is_ignored(regions, unit) and position_once_cut(regions, unit) == cuts[count - 1].seam()
  }
}
