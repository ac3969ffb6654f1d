import stretches { InvalidInput, Layers, Region, compare }
import ./helpers { span }

test "bad input is refused, with its place" {
  expect compare([], [], tolerance: -1) fails :negative_tolerance
  expect compare([span(0, 1), span(5, 5)], []) fails :bad_reference(1)
  expect compare([], [span(5, 4)]) fails :bad_prediction(0)
}

test "a backward region is refused, and an empty one isn't" {
  empty = Region { start: 5, end: 5 }
  expect compare([], [], ignore: [empty, Region { start: 5, end: 4 }]) fails :bad_region(1)
}

test "of several bad inputs, the first is the one that's reported" {
  bad = [span(0, 1), span(5, 5), span(7, 6)]
  backward = [Region { start: 1, end: 0 }, Region { start: 3, end: 2 }]
  expect compare(bad, bad, -1, backward) fails :negative_tolerance
  expect compare(bad, bad, 0, backward) fails :bad_reference(1)
  expect compare([], bad, 0, backward) fails :bad_prediction(1)
  expect compare([], [], 0, backward) fails :bad_region(0)
}

test "a label in two groups is refused, after the other checks" {
  layers = Layers.of_groups([["a", "b"], ["c"], ["b", "a"]])
  expect compare([], [], 0, [], layers) fails :label_in_two_groups("b")
  expect compare([], [], -1, [], layers) fails :negative_tolerance
  expect compare([], [], 0, [Region { start: 5, end: 4 }], layers) fails :bad_region(0)
}

test "a least share that isn't from 0 to 100 is refused, after the other checks" {
  bad = each(-1, 101, Int.min_value(), Int.max_value())
  expect compare([], [], least_share: bad) fails :bad_least_share
  expect compare([], [], 0, [], Layers.of_groups([["a"], ["a"]]), bad) fails :label_in_two_groups(
    "a"
  )
  expect compare([], [], 0, [Region { start: 5, end: 4 }], :one, bad) fails :bad_region(0)
  expect compare([], [span(5, 4)], least_share: bad) fails :bad_prediction(0)
  expect compare([span(5, 4)], [], least_share: bad) fails :bad_reference(0)
  expect compare([], [], -1, least_share: bad) fails :negative_tolerance
}

fn message(problem: InvalidInput) -> Text { "{problem}" }

test message {
  :negative_tolerance       => "the tolerance is negative"
  :bad_reference(1)         => "the reference at index 1 doesn't end after it starts"
  :bad_prediction(2)        => "the prediction at index 2 doesn't end after it starts"
  :bad_region(3)            => "the ignored region at index 3 ends before it starts"
  :label_in_two_groups("b") => `the label "b" is in two groups`
  :bad_least_share          => "the least share isn't from 0 to 100"
}
