// What a pair is worth. Weights add field by field, and compare in the order of their fields, so a
// later field only settles ties in those before it.
pub data Weight {
  overlap: i128 = 0,
  correct: Int = 0,
  same_label: Int = 0,
  closeness: i128 = 0,  // Minus the distance between the starts and between the ends.
  excuses: Int = 0,     // Minus how many of the two would be ignored if they were left over.
}

pub Weight is Ordered

pub fn Weight.plus(self, other: Weight) -> Weight {
  Weight {
    overlap: @overlap + other.overlap,
    correct: @correct + other.correct,
    same_label: @same_label + other.same_label,
    closeness: @closeness + other.closeness,
    excuses: @excuses + other.excuses,
  }
}

pub fn Weight.minus(self, other: Weight) -> Weight {
  Weight {
    overlap: @overlap - other.overlap,
    correct: @correct - other.correct,
    same_label: @same_label - other.same_label,
    closeness: @closeness - other.closeness,
    excuses: @excuses - other.excuses,
  }
}
