// Why the cuts give the same answers as going through the regions a unit at a time.
part of ignored

spec fn are_apart(cuts: [Cut]) -> Bool {
  (every cut in cuts { cut.start < cut.end }) and every j in 0..cuts.size {
    every i in 0..j { cuts[i].end < cuts[j].start }
  }
}

spec fn have_running_totals(cuts: [Cut]) -> Bool {
  every i, cut in cuts { cut.removed == removed_by(cuts, i) + cut.end - cut.start }
}

// The length of the first `count` cuts.
spec fn removed_by(cuts: [Cut], count: Int) -> Int {
  if 0 < count <= cuts.size { cuts[count - 1].removed } else { 0 }
}

spec fn is_cut(cuts: [Cut], unit: Int) -> Bool {
  any cut in cuts { cut.start <= unit < cut.end }
}

pub proof fn kept_units_add_up(regions: [Region], from: Int, middle: Int, to: Int) {
  require from <= middle <= to
  decreases to - middle
  claim kept_units(regions, from, to)
    == kept_units(regions, from, middle) + kept_units(regions, middle, to)

  if middle < to { kept_units_add_up(regions, from, middle, to - 1) }
}

proof fn none_are_kept(regions: [Region], from: Int, to: Int) {
  require is_all_ignored(regions, from, to)
  decreases to - from
  claim kept_units(regions, from, to) == 0

  if from < to { none_are_kept(regions, from, to - 1) }
}

proof fn all_are_kept(regions: [Region], from: Int, to: Int) {
  require from <= to, every unit in from..to { not is_ignored(regions, unit) }
  decreases to - from
  claim kept_units(regions, from, to) == to - from

  if from < to { all_are_kept(regions, from, to - 1) }
}

// Goes back from a position to the last of the `count` cuts that start before it, and on from
// there.
proof fn counts_up_to(ignored: Ignored, count: Int, position: Int) {
  spec cuts = ignored.cuts
  spec regions = ignored.regions

  require 0 <= count <= cuts.size, Int.min_value() <= position <= Int.max_value()
  require count == 0 or cuts[count - 1].start < position
  require count == cuts.size or position <= cuts[count].start
  decreases count

  claim position_once_cut(regions, position)
    == if count == 0 {
      position
    } else {
      max(position, cuts[count - 1].end) - cuts[count - 1].removed
    }

  if count == 0 {
    all_are_kept(regions, Int.min_value(), position)
  } else {
    cut = cuts[count - 1]
    end = min(position, cut.end)
    counts_up_to(ignored, count - 1, cut.start)
    none_are_kept(regions, cut.start, end)
    all_are_kept(regions, end, position)
    kept_units_add_up(regions, Int.min_value(), cut.start, position)
    kept_units_add_up(regions, cut.start, end, position)
  }
}

// Of the `count` cuts that start early enough to excuse a range, only the last has to be tried.
proof fn last_cut_decides(ignored: Ignored, count: Int, start: Int, end: Int, tolerance: Int) {
  spec cuts = ignored.cuts
  spec regions = ignored.regions
  spec limit = min(start + tolerance + 1, end)

  require 0 <= count <= cuts.size, Int.min_value() <= start < end <= Int.max_value(), tolerance >= 0
  require count == 0 or cuts[count - 1].start < limit
  require count == cuts.size or limit <= cuts[count].start

  claim is_nearly_ignored(regions, start, end, tolerance)
    == (count > 0 and start < cuts[count - 1].end and end - cuts[count - 1].end <= tolerance)

  if count > 0 and start < cuts[count - 1].end and end - cuts[count - 1].end <= tolerance {
    cut = cuts[count - 1]
    prove is_all_ignored(regions, max(start, cut.start), min(end, cut.end))
  } else {
    prove every from in start..limit {
      every to in from + 1..=end {
        if is_all_ignored(regions, from, to) { count > 0 and to <= cuts[count - 1].end }
      }
    } by {
      run_is_in_one_cut(ignored, from, to)
    }
  }
}

// Cuts don't touch, so the unit after each one is kept.
proof fn run_is_in_one_cut(ignored: Ignored, from: Int, to: Int) {
  require Int.min_value() <= from < to <= Int.max_value()
  claim if is_all_ignored(ignored.regions, from, to) {
    any cut in ignored.cuts { cut.start <= from and to <= cut.end }
  }

  prove every cut in ignored.cuts { not is_ignored(ignored.regions, cut.end) }
  prove if is_all_ignored(ignored.regions, from, to) { is_ignored(ignored.regions, from) }
}

pub proof fn ignored_range_vanishes(regions: [Region], start: Int, end: Int, tolerance: Int) {
  require Int.min_value() <= start < end, tolerance >= 0, is_all_ignored(regions, start, end)
  claim position_once_cut(regions, start) == position_once_cut(regions, end)
  claim is_nearly_ignored(regions, start, end, tolerance)

  none_are_kept(regions, start, end)
  kept_units_add_up(regions, Int.min_value(), start, end)
}
