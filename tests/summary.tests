import stretches { Layers, Region, Tally, compare, summary }
import ./helpers { span }
import ./samples { four_labels, mixed_tally, two_documents, two_labels }

test "a summary of nothing has no scores, and no table of labels" {
  text = summary(Tally())
  expect text.lines()[1] == "strict         n/a     n/a  n/a"
  expect text.lines().last() == "end        0      0     0         n/a  none"
}

test "precision, recall and F1 are each in their own column" {
  text = summary(compare([span(0, 9)], [span(0, 8), span(20, 21), span(30, 31)]).tally)
  expect text.lines()[2] == "lenient      0.333   1.000  0.500"
  expect text.contains("missed                          0\n")
  expect text.contains("invented                                     2\n")
}

test "a label can't break the table" {
  text = summary(compare([span(0, 9, "a\nb")], [span(0, 9, "c")]).tally)
  expect text.lines()[20] == "a\u{FFFD}b    c              1"
  expect text.lines()[23].starts_with("a\u{FFFD}b                     1            0")
  expect text.lines().size == 26
}

// The start's mean shift as it's printed, when one of `count` predictions starts 1 early.
fn mean_with_one_early(count: Size) -> Text {
  references = List.filled_by(count, i => span(20 * i, 20 * i + 10))
  predictions = [span(-1, 10)] + references[1..]
  text = summary(compare(references, predictions).tally)
  text.lines()[16].words().list()[4]
}

test "a mean shift that rounds to zero has no sign" {
  expect mean_with_one_early(300) == "0.00"
  expect mean_with_one_early(201) == "0.00"
  expect mean_with_one_early(200) == "-0.01"
}

test "the summary has each count in its own row and column" {
  expect summary(mixed_tally()).lines()[4..14] == [
    "Category               References  Predictions",
    "correct                         1            1",
    "loose edges                     5            5",
    "wrong label                     3            3",
    "wrong label and edges           4            4",
    "merged                          2",
    "missed                          6",
    "split                                        8",
    "invented                                     9",
    "ignored                         7           10",
  ]
}

test "the summary ends with a line for each label, and the macro average" {
  expect summary(four_labels()).lines().last_items(7) == [
    "",
    "Label          References  Predictions  Strict P  Strict R  Strict F1  Lenient P  Lenient R  Lenient F1",
    "date                    0            1     0.000       n/a      0.000      0.000        n/a       0.000",
    "org                     1            1     0.000     0.000      0.000      0.000      0.000       0.000",
    "person                  2            2     0.500     0.500      0.500      1.000      1.000       1.000",
    "place                   1            0       n/a     0.000      0.000        n/a      0.000       0.000",
    "macro average                              0.125     0.125      0.125      0.250      0.250       0.250",
  ]
}

test "the summary has each macro figure in its own column" {
  expect summary(two_documents(is_swapped: false)).lines().last()
    == "macro average                              0.750     0.625      0.533      0.750      0.625       0.533"
}

test "there's no table of labels if every range is ignored" {
  ignore = [Region { start: 50, end: 60 }]
  layers = each(Layers.one, Layers.per_label)
  only_ignored = compare([span(50, 60, "b")], [span(52, 58, "c")], 0, ignore, layers).tally
  expect summary(only_ignored).lines().last() == "end        0      0     0         n/a  none"
}

test "the summary prints the scores at the least share" {
  lines = summary(two_labels(each(Layers.one, Layers.per_label), 50)).lines()
  expect lines[..3] == [
    "Scoring  Precision  Recall     F1",
    "strict       0.250   0.250  0.250",
    "lenient      0.500   0.500  0.500",
  ]

  expect lines.last_items(3) == [
    "a                       2            3     0.333     0.500      0.400      0.667      1.000       0.800",
    "b                       2            1     0.000     0.000      0.000      0.000      0.000       0.000",
    "macro average                              0.167     0.250      0.200      0.333      0.500       0.400",
  ]
}
