import stretches { Confusion, Region, Tally, compare }
import ./helpers { span, times, total_of }

fn mistaking(reference: Str, prediction: Str) -> Tally {
  compare([span(0, 9, reference)], [span(0, 9, prediction)]).tally
}

test "wrong labels are listed whatever their edges, and other errors aren't" {
  report = compare(
    [span(0, 9, "a"), span(10, 19, "a"), span(20, 29, "a"), span(30, 39, "c"), span(40, 49, "d")],
    [span(0, 9, "b"), span(10, 15, "b"), span(20, 35, "a"), span(40, 49, "e"), span(50, 59, "f")],
    ignore: [Region { start: 40, end: 50 }],
  )

  expect report.tally.confusions() == [Confusion { reference: "a", prediction: "b", count: 2 }]
}

test "confusions add up across documents, keep their direction, and come commonest first" {
  twice = times(2, mistaking("c", "a"))
  total = total_of([mistaking("b", "a"), twice, mistaking("a", "c"), twice, mistaking("a", "b")])
  expect total.confusions() == [
    Confusion { reference: "c", prediction: "a", count: 4 },
    Confusion { reference: "a", prediction: "b", count: 1 },
    Confusion { reference: "a", prediction: "c", count: 1 },
    Confusion { reference: "b", prediction: "a", count: 1 },
  ]
}
