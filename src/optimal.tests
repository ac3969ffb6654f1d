fn mark(start: Int, end: Int) -> Mark { Mark { start, end, label: "a" } }

// The overlaps are 4 and 6 for the first reference, and 5 for the second.
fn accepts(partners: [Size?], of_references: [i128], of_predictions: [i128]) -> Bool {
  Prices { of_references, of_predictions }.show_best(
    [mark(0, 10), mark(10, 20)],
    [mark(0, 4), mark(4, 15)],
    [[0, 1], [1]],
    partners,
  )
}

test "the check accepts the best pairing, and no prices excuse a worse one" {
  expect accepts([0, 1], [4, 3], [0, 2])
  expect not accepts([1, none], [4, 3], [0, 2])
  expect not accepts([1, none], [6, 0], [0, 0])
  expect not accepts([1, none], [4, -1], [0, 3])
}

test "the check refuses a prediction that's paired twice" {
  expect Pairing { of_references: [0, none], of_predictions: [0] }.is_mutual()
  expect not Pairing { of_references: [0, 0], of_predictions: [0] }.is_mutual()
  expect not Pairing { of_references: [0], of_predictions: [0, 0] }.is_mutual()
  expect not Pairing { of_references: [1], of_predictions: [0] }.is_mutual()
}
