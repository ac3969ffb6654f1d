import stretches { Tally, compare, summary }
import ./helpers { span }

test "a summary of nothing has no scores, and no table of labels" {
  text = summary(Tally())
  expect text.lines()[1] == "strict         n/a     n/a  n/a"
  expect text.lines().last() == "end        0      0     0         n/a  none"
}

test "precision, recall and F1 are each in their own column" {
  text = summary(compare([span(0, 9)], [span(0, 8), span(20, 21), span(30, 31)]).tally)
  expect text.lines()[2] == "lenient      0.333   1.000  0.500"
  expect text.contains("missed                          0\n")
  expect text.contains("invented                                     2\n")
}

test "a label can't break the table" {
  text = summary(compare([span(0, 9, "a\nb")], [span(0, 9, "c")]).tally)
  expect text.lines()[20] == "a\u{FFFD}b    c              1"
  expect text.lines()[23].starts_with("a\u{FFFD}b                     1            0")
  expect text.lines().size == 26
}

// The start's mean shift as it's printed, when one of `count` predictions starts 1 early.
fn mean_with_one_early(count: Size) -> Text {
  references = List.filled_by(count, i => span(20 * i, 20 * i + 10))
  predictions = [span(-1, 10)] + references[1..]
  text = summary(compare(references, predictions).tally)
  text.lines()[16].words().list()[4]
}

test "a mean shift that rounds to zero has no sign" {
  expect mean_with_one_early(300) == "0.00"
  expect mean_with_one_early(201) == "0.00"
  expect mean_with_one_early(200) == "-0.01"
}
