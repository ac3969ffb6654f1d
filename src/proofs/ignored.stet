// Why the cuts give the same answers as going through the regions a unit at a time.
part of ignored

spec fn are_apart(cuts: [Cut]) -> Bool {
  (every cut in cuts { cut.start < cut.end }) and every j in 0..cuts.size {
    every i in 0..j { cuts[i].end < cuts[j].start }
  }
}

spec fn have_running_totals(cuts: [Cut]) -> Bool {
  every i, cut in cuts { cut.removed == removed_by(cuts, i) + cut.end - cut.start }
}

// The length of the first `count` cuts.
spec fn removed_by(cuts: [Cut], count: Int) -> Int {
  if 0 < count <= cuts.size { cuts[count - 1].removed } else { 0 }
}

spec fn is_cut(cuts: [Cut], unit: Int) -> Bool {
  any cut in cuts { cut.start <= unit < cut.end }
}

proof fn all_are_kept(regions: [Region], from: Int, to: Int) {
  require from <= to, every unit in from..to { not is_ignored(regions, unit) }
  decreases to - from
  claim kept_units(regions, from, to) == to - from

  if from < to { all_are_kept(regions, from, to - 1) }
}

// Goes back from a position to the last of the `count` cuts that start before it, and on from
// there.
proof fn counts_up_to(ignored: Ignored, count: Int, position: Int) {
  spec cuts = ignored.cuts
  spec regions = ignored.regions

  require 0 <= count <= cuts.size, Int.min_value() <= position <= Int.max_value()
  require count == 0 or cuts[count - 1].start < position
  require count == cuts.size or position <= cuts[count].start
  decreases count

  claim position_once_cut(regions, position)
    == if count == 0 {
      position
    } else {
      max(position, cuts[count - 1].end) - cuts[count - 1].removed
    }

  if count > 0 {
    cut = cuts[count - 1]
    end = min(position, cut.end)
    counts_up_to(ignored, count - 1, cut.start)
    all_are_kept(regions, end, position)
  }
}

// Of the `count` cuts that start early enough to excuse a range, only the last has to be tried.
proof fn last_cut_decides(ignored: Ignored, count: Int, start: Int, end: Int, tolerance: Int) {
  spec cuts = ignored.cuts
  spec regions = ignored.regions
  spec limit = min(start + tolerance + 1, end)

  require 0 <= count <= cuts.size, Int.min_value() <= start < end <= Int.max_value(), tolerance >= 0
  require count == 0 or cuts[count - 1].start < limit
  require count == cuts.size or limit <= cuts[count].start

  claim is_nearly_ignored(regions, start, end, tolerance)
    == (count > 0 and start < cuts[count - 1].end and end - cuts[count - 1].end <= tolerance)

  if count > 0 and start < cuts[count - 1].end and end - cuts[count - 1].end <= tolerance {
    cut = cuts[count - 1]
    prove is_all_ignored(regions, max(start, cut.start), min(end, cut.end))
  } else {
    // Cuts don't touch, so an unbroken run of ignored units is inside one of them.
    prove every from in start..limit {
      every to in from + 1..=end {
        if is_all_ignored(regions, from, to) { count > 0 and to <= cuts[count - 1].end }
      }
    }
  }
}
