# stretches
This Stet package measures how well a program marks labeled ranges, such as names in text, speech in audio or faults in sensor data. You give it the ranges that your program found, which are the *predictions*, and the hand-checked ones that it should have found, which are the *references*.

It pairs them up, and tells you the *precision*, which is the share of the predictions that were right, and the *recall*, which is the share of the references that were found. F1 combines the two. The *strict* scores need both the label and the edges to be right, and the *lenient* ones forgive loose edges. It also tells you what kind of mistake each of the others was, which labels get confused, and whether your program has a habit of starting or ending early or late.

## Scoring a program
Make a project, or use one that you have, and add this folder to it:

```sh
stet new scoring tool empty
cd scoring
stet add PATH/TO/THIS/FOLDER eval/stretches
```

Call `compare` once for each document, add up the tallies that it returns, and print their `summary`. To try that, put this in src/main.stet:

```stet
import eval/stretches { Span, Tally }

fn main() {
  references = [
    Span { start: 0, end: 10, label: "person" },
    Span { start: 20, end: 30, label: "place" },
    Span { start: 40, end: 50, label: "person" },
    Span { start: 60, end: 70, label: "place" },
  ]

  predictions = [
    Span { start: 1, end: 10, label: "person" },
    Span { start: 20, end: 35, label: "place" },
    Span { start: 40, end: 50, label: "place" },
  ]

  report = stretches.compare(references, predictions, tolerance: 1)
  Console.print("{report.references}\n")

  var total = Tally()
  total.add(report.tally)  // Do this for each document.
  Console.print(stretches.summary(total))
}
```

Then `stet run` prints:

```text
[paired(0, correct), paired(1, loose_edges), paired(2, wrong_label), missed]

Scoring  Precision  Recall     F1
strict       0.333   0.250  0.286
lenient      0.667   0.500  0.571

Category               References  Predictions
correct                         1            1
loose edges                     1            1
wrong label                     1            1
wrong label and edges           0            0
merged                          0
missed                          1
split                                        0
invented                                     0
ignored                         0            0

Edge   Early  Exact  Late  Mean shift  Habit
start      0      1     1        0.50  none
end        0      1     1        2.50  none

Label   Taken for  Times
person  place          1

Label          References  Predictions  Strict P  Strict R  Strict F1  Lenient P  Lenient R  Lenient F1
person                  2            1     1.000     0.500      0.667      1.000      0.500       0.667
place                   2            2     0.000     0.000      0.000      0.500      0.500       0.500
macro average                              0.500     0.250      0.333      0.750      0.500       0.583
```

The first line says what became of each reference, and which prediction it was paired with. The first is correct, since its prediction is off by no more than the tolerance. The second's prediction ends 5 late, the third's has the wrong label, and the fourth was missed. So strict recall is 1 in 4, and lenient recall is 2 in 4.

Your code can read each of these numbers too, as in `total.strict().recall()`. demo/main.stet is a longer example, which lists a name tagger's mistakes and ignores a region that nobody checked. demo/expected.txt is what it prints.

## What you can rely on
The compiler proves, for every call that returns, that each range gets exactly one outcome, and that the outcomes, counts, confusions, edge shifts and overall scores follow from the pairs by the rules below. It also proves that a lenient score is never below the strict one, and that totals come from summed counts.

The search for the pairs isn't proved, but its answer is checked on every call: no range is in two pairs, and no other pairing has a greater total overlap.

Some things are only tested. They include how ties are broken, that the order of your ranges doesn't matter, the formulas for each label's scores and their average, the mean shifts, the printed summary, and that `compare` finishes without a panic. [The last section](#whats-proved) has the full lists, and those before it give the exact rules and warnings.

## What goes in
A `Span` runs from `start` up to but not including `end`. Positions are any Ints, in a unit of your choice, so turn seconds into milliseconds or samples. A single point needs a length of one. Spans may be in any order, and may overlap or nest. Labels have to match exactly, including their case. The tolerance, the ignored regions, the layers and the least share can be left out.

`compare` fails with `InvalidInput` for a negative tolerance, a span that doesn't end after it starts, a region that ends before it starts, a label that's in two groups, or a least share that isn't from 0 to 100.

## How ranges are judged
Ranges that overlap in the same layer are paired one to one, whatever their labels, for the greatest total overlap. A tie goes to the pairing with more correct pairs, then more right labels, then closer edges, then more ranges left over as `ignored`. A tie that remains may decide which label gets a hit, and whether a pair reaches the least share, but it always falls the same way for the same ranges. It never changes the overall strict score, or the overall lenient one without a least share. Ranges that don't overlap are never paired, even within the tolerance.

`report.references` and `report.predictions` have an outcome for each range, in the order that you gave them. That order doesn't change what becomes of a range, except that exact repeats get their outcomes in turn.

| Outcome | Meaning |
|-|-|
| `paired(other, correct)` | The label is right, and each edge is within the tolerance. |
| `paired(other, loose_edges)` | The label is right, but an edge is further off. |
| `paired(other, wrong_label)` | The edges are right, but the label isn't. |
| `paired(other, wrong_label_and_edges)` | Neither is right. |
| `merged(other)` | A leftover reference, which another reference's prediction ran on over. |
| `split(other)` | A leftover prediction, which is an extra piece of a reference that's already paired. |
| `ignored` | A leftover that overlaps an ignored region, and sticks out of it by no more than the tolerance at each edge. |
| `missed` | Any other leftover reference. |
| `invented` | Any other leftover prediction. |

`other` is an index into the other list. Only the leftovers of a merge or a split are called that, so a range that's cut in two is usually one pair with loose edges and one `split`. For a merge or a split, the part of the leftover that `other` covers beyond its own partner has to be longer than the tolerance, or be the whole leftover. So a name isn't `merged` just for being nested in one that was found, and a prediction isn't `split` just for repeating one that was paired.

Ignored regions are cut out before anything is measured, so they add nothing to an overlap, to the distance between two edges, or to how far a range sticks out of another region. A range that's wholly inside one is always `ignored`.

## Layers
Where labels overlap by design, as speakers and sounds do, pass `layers:` to `compare`.

| `layers` | Meaning |
|-|-|
| `:one` | All the labels are in one layer. This is the default. |
| `:per_label` | Each label is a layer of its own. |
| `Layers.of_groups([["ann", "bob"], ["music"]])` | Each group is a layer, and all the unlisted labels together make one more. |

Ranges in different layers are never paired, and never make each other merged or split, so each layer gets the outcomes that it would get alone. The tolerance and the ignored regions apply to every layer. There's still one report, whose indexes point into your whole lists.

A group may be empty, repeat a label or have one that no range has. `of_groups` reads the whole list, so call it once, and pass its result for each document.

## A least share of overlap
By default, any touch with the right label earns lenient credit. To score "at 50% overlap", pass `least_share: 50` to `compare`. It's a whole percentage from 0 to 100.

A pair's share is its overlap divided by the length that its two ranges cover together (intersection over union), both without the ignored regions. The pieces of a split aren't added together. A pair with `loose_edges` only earns lenient credit if its share is at least the least share, with no rounding, so 0..2 for 0..3 earns it at 66 and not at 67. One that falls short keeps its outcome, and still counts among the references and predictions.

A `correct` pair earns lenient credit whatever its share, so that the lenient score is never below the strict one. That only matters with a tolerance: at 2, the prediction 2..6 is correct for 0..4, and is a lenient hit even at 100.

The least share applies in every layer, to the lenient score of the tally, of each label and of the macro average, and changes no other result. Adding tallies sums their hits, each as it was earned under its own least share. The summary doesn't say what the least share was.

## What comes out
`report.tally` is one document's `Tally`, and `add` sums them.

| Of a Tally | What it gives |
|-|-|
| `counts` | The number in each category. |
| `strict()` | A score that credits `correct` pairs. Its `precision()`, `recall()` and `f1()` are out of all the ranges that aren't ignored, and are none if there's nothing to divide by. |
| `lenient()` | The same, but it also credits the pairs with `loose_edges` that reach the least share. |
| `below_share` | How many pairs with `loose_edges` didn't reach it. |
| `confusions()` | How often each label was taken for another, commonest first. |
| `starts`, `ends` | How many edges were `early`, `exact` and `late`, their `mean()` shift, and any `habit()`. |
| `rows()` | A `LabelRow` for each label that has a range that isn't `ignored`, in the order of the labels' bytes. |
| `row(label)` | One label's row, or none. |
| `strict_macro()`, `lenient_macro()` | The `precision`, `recall` and `f1`, each as its plain mean over the rows, where a figure with nothing to divide by counts as zero. It's none if there are no rows. |

A row has its `label`, how many of its `references` and its `predictions` are in each category but `ignored`, and its own `strict()`, `lenient()`, `below_share`, `starts` and `ends`. A range counts under its own label, so a wrongly labeled pair is a reference in one row and a prediction in another. The summary's last table has each row's scores, and the macro average.

## Edges and habits
A pair with the right label has both edges measured, unless it has a rival, and then neither. A rival is another prediction that overlaps the pair's reference, or another reference that overlaps the pair's prediction, where either:
- it's left over, with any label, and that overlap is at least half of its own length; or
- it has the pair's label, paired or not, and that overlap is exactly as long as the pair's own.

Lengths leave out the ignored regions, and are compared exactly. A range that's `ignored`, or in another layer, is never a rival. So against the references 0..100 and 100..110, the prediction 0..104 ends 4 late, and 0..105 isn't measured.

A shift within the tolerance counts too. There's a habit when the early and late counts differ by more than twice the square root of their sum, as with 5 to 0 or 61 to 39. That says which way the errors lean, so look at `exact` to see how common they are.

A habit speaks only of the measured pairs. It can still mislead where ranges nest, or edges are off by about half a range. A habit or a mean shift can also point the wrong way for a program that both repeats and misses ranges that are end to end. That's because a pair that barely overlaps is still measured if it has no rival, so a repeat can be measured against a missed neighbor. In a trial with ranges of 100, and edges that were 1 late on average, missing 20% and repeating 30% gave `late`, but a mean near -1.8. Missing 30% and repeating all the rest gave `early`.

## Results that may surprise you
- Pairing goes by overlap, before labels and never by share. So a long prediction can take a good one's hit: at a least share of 50, the reference 0..100 goes to 0..1000, which earns nothing, and 0..99 is `invented`. Overlap even outranks a correct pair: at a tolerance of 1, the reference 0..10 goes to a wrongly labeled 0..1000, and a rightly labeled 0..9 is `invented`.
- For the same reason, a delay within the tolerance can confuse the labels of short ranges. If they're 20 long and end to end, a prediction that's 15 late mostly overlaps the next one, and can be paired with it even at a tolerance of 20.
- A graze that's longer than the tolerance is a merge or a split. With no tolerance and the references 0..100 and 100..1000, the prediction 0..101 makes the second `merged`, and not `missed`.
- A tie between wrong labels may blame the same one every time. If each cat is predicted as both ann and bob, with the same edges, the confusions may only ever name ann.
- An edge is `exact` if only ignored positions lie between it and the reference's. With 10..1000 ignored, 0..1000 has an exact end for 0..10. Such edges pull the mean shift toward zero.
- A repeated prediction that grazes a reference that wasn't found can be paired with it, and measured. For the references 0..100 and 100..200, the predictions -1..99 and 1..101 give one measured pair, which is 99 early at both edges.

## Speed
A document with a million ranges on each side takes a second or two and under a gigabyte, whether they're apart or end to end. So it does with 100,000 labels, as one document or added up from many, or about 5 s if the ranges are in random order and the labels are long. Overlaps across layers cost nothing. Piles within a layer are slower, up to the cube of their depth. With ten ranges over every position, a million on each side usually take about 10 s, but some shapes take about a minute, such as one long chain of overlaps under nine references that each cover all of it. If all the ranges overlap each other, 900 on each side can take 4 s, and 3,000 about two minutes. Memory grows with the number of overlaps. test/large.stet and slow/chain_under_a_pile.stet time these shapes.

## What's proved
The proofs cover every call that returns, and include the cutting out of ignored regions. The claims are on `compare`, in src/rules.stet, in src/tally.stet and in proved.stet.

Proved of a document:
- `compare` refuses just the input that's listed above. If it names a label, that's the first one that an earlier group has.
- Every range gets one outcome, and each count is the number of outcomes in its category.
- The two ranges of a pair are in the same layer, and overlap outside the ignored regions. Their outcome follows from their labels and edges, as in the table.
- A range that's wholly inside the ignored regions is `ignored`, so it's in no pair and no score. Any other leftover is `ignored` just when the table says so.
- A leftover is `merged` or `split` just when the rule above says so. It names a range in its own layer, and no other covers more of it by that rule.
- The confused labels are counted rightly from the pairs that were chosen. `confusions()` lists each confusion once, commonest first.
- The edge shifts, in the tally and in each row, are those of just its pairs that have the right label and no rival.
- A label has a row just when one of its ranges isn't `ignored`, and the row's counts and edge shifts are those of its own ranges. `rows()` lists each row once, in order.
- `below_share`, in the tally and in each row, counts just its pairs with `loose_edges` whose share is below the least share. At 0 there are none.
- The least share changes no pairing, outcome, category's count, confusion, edge shift or strict score, and raising it never raises a lenient score, even after rounding. That holds for the tally, each label and the macro average.

Proved of scores and totals:
- The overall strict hits are the `correct` pairs, and the lenient hits add those with `loose_edges` that reach the least share. Both are out of the ranges that aren't `ignored`.
- Precision, recall and F1 follow from a score's hits and totals by the usual formulas.
- A lenient score is never below the strict one, even after rounding. That holds for the tally, each label and the macro average.
- The rows add up to the tally's own counts, hits and edge shifts, leaving aside what's ignored.
- A habit is `early` only if more of the measured edges were early than late, and the reverse for `late`. If they only err one way, there's a habit just when five or more do.
- A new `Tally` is empty, and `add` sums each category's count, each score's hits and totals, the edge shifts, the confused labels and each label's row.

Two rules about the choice of pairs aren't proved, but are checked on every call. The check is proved to catch any breach of them, which would be a bug in this package, and then panics:
- No range is in two pairs, so one long prediction never earns credit for several references. It follows that the counts add up to the number of references and to the number of predictions, and that the overall hits are never more than either.
- No other pairing that keeps to the layers has a greater total overlap outside the ignored regions.

Only tested:
- Which pairing is chosen when several have the greatest overlap. That choice can change the scores, the confusions and a habit.
- That the measured pairs show a detector's real errors. That's tried on made-up detectors whose edges are a little off, and which either miss, invent or repeat ranges, and on ones that evenly straddle them.
- That, without a least share, neither overall score depends on a tie that remains after the tie-breaks.
- Which range a merge or a split names when several tie.
- That each layer gets just the outcomes that it would get alone, ties included.
- That the order of the input changes neither the tally nor any range's outcome.
- That adding a wholly ignored range, or inserting more text inside an ignored region, leaves the other outcomes as they were.
- That two documents' tallies add up to what one joined document gives.
- That a label's scores follow from its row's counts, and that the macro figures are the means of those scores.
- Which reason and index a refusal gives.
- `mean()`, how large a lead makes a habit when an edge errs both ways, the order of confusions with the same count, and the summary.
- That `compare` ends without a panic, including at both ends of the Ints, and its speed.
