import stretches { Tally, compare, summary }
import ./helpers { span }

test "a summary of nothing has no scores, and no table of labels" {
  text = summary(Tally())
  expect text.lines()[1] == "strict         n/a     n/a  n/a"
  expect text.lines().last() == "end        0      0     0         n/a  none"
}

test "precision, recall and F1 are each in their own column" {
  text = summary(compare([span(0, 9)], [span(0, 8), span(20, 21), span(30, 31)]).tally)
  expect text.lines()[2] == "lenient      0.333   1.000  0.500"
  expect text.contains("missed                          0\n")
  expect text.contains("invented                                     2\n")
}

test "a label can't break the table" {
  text = summary(compare([span(0, 9, "a\nb")], [span(0, 9, "c")]).tally)
  expect text.lines().last() == "a\u{FFFD}b    c              1"
}
