fn mark(start: Int, end: Int) -> Mark { Mark { start, end, label: "x" } }

expect overlap(mark(0, 10), mark(4, 12)) == 6
expect overlap(mark(0, 10), mark(4, 6)) == 2
expect overlap(mark(0, 10), mark(10, 12)) == 0
expect overlap(mark(0, 10), mark(20, 30)) == 0
expect overlap(mark(0, 10), Mark { ..mark(0, 10), layer: 1 }) == 0

test "an overlap can be longer than the largest Int" {
  everything = mark(Int.min_value(), Int.max_value())
  expect overlap(everything, everything) == i128(Int.max_value()) * 2 + 1
}

type Small = Int where 0 <= it < 12

fn side(ranges: [(Small, Small, Bool)]) -> Side {
  Side(
    ranges.map(((start, length, is_upper)) => Mark {
      ..mark(start, start + length),
      layer: Int(is_upper),
    }),
    _ => (0, 0),
  )
}

test "the sweep finds what trying every pair finds" (
  a: [(Small, Small, Bool)],
  b: [(Small, Small, Bool)],
) {
  these = side(a)
  those = side(b)
  expect these.neighbors(those) == these.marks.map(this => {
    those.order.filter(that => overlap(this, those.marks[that]) > 0)
  })
}
