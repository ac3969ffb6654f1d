# Notes

## Open questions
- **Should a pair that barely overlaps be measured?** It is, if it has no rival, as rule 13 asks. Take the references 0..100 and 100..200, and a program that reports the first twice, as -1..99 and 1..101, and misses the second. The repeat is paired with the second reference by one unit, and is the only pair that's measured, at 99 early. Five such documents give the habit `early`, though the program errs equally both ways. Asking a measured pair for some least overlap would prevent that.

## Rules that must always hold
1. Every reference range and every predicted range falls into exactly one category, and is counted once.
2. One long prediction never earns credit for several references, and one reference never gives credit to several predictions.
3. No other way of pairing the ranges that keeps to the layers has a greater total overlap.
4. The lenient score is never below the strict one, whether for the whole tally, for any label or for the macro average.
5. Totals across documents come from summed counts, and never from averaged scores.
6. A range that's wholly inside an ignored region neither helps nor hurts.
7. The order in which I list my ranges doesn't change my results: neither the tally, nor what becomes of each range.
8. Inserting more text inside an ignored region, and moving what follows along, doesn't change my results.
9. Each layer's ranges get just the outcomes that they'd get if I compared them alone, apart from the indexes.
10. The labels' rows add up to the tally's own counts, hits and edge shifts, leaving aside what's ignored.
11. The least share never changes a pairing, an outcome, a category's count, a confusion, an edge shift or a strict score.
12. Raising the least share never raises a lenient score.
13. A pair with the right label has both edges measured just when it has no rival, as README.md defines one, in the tally and in its label's row.
14. Rivals only affect the edge shifts, with their means and habits, and never a pairing, an outcome, a category's count, a confusion or a score.

## Other rules
- If several pairs could have merged or split a leftover, its outcome names the one that covers most of it beyond its own partner, and then the one that starts first.
- If pairings still tie after the README's tie-breaks, the choice is arbitrary but repeatable. It depends only on the positions and labels in that chain of overlapping ranges, including the parts that are ignored.
- Ignored regions that touch or overlap act as one, and an empty one ignores nothing.
- Confusions with the same count are listed in the order of their labels' bytes.
- If several inputs are bad, `compare` reports the first: the tolerance, and then the references, predictions, regions and groups in order, and last the least share, which has to be from 0 to 100. Of the labels that are in two groups, it names the first, in reading order, that an earlier group has.
- The summary prints a score that has nothing to divide by as "n/a", and a mean shift that rounds to zero as 0.00, never -0.00.
- A label has a row just when some range with it isn't `ignored`, and a range counts under its own label.
- The macro average is the plain mean of each figure over the rows, where one with nothing to divide by counts as zero.
- The summary's last table has a line for each row and then "macro average". It's left out if there are no rows.
- A pair's share is its overlap divided by the length that its own two ranges cover together, both without what's ignored. It's compared with the least share exactly.
- A pair that's below the least share still counts among the references and predictions of a score. Adding tallies sums their hits, each as it was earned under its own least share.

The owner has settled these:
- Lenient scoring forgives edges, but not labels. A pair with loose edges earns lenient credit if it reaches the least share. That's 0 by default, at which even 999..2000 earns it for 0..1000.
- A tie that remains may decide which label gets a hit, and whether a pair reaches the least share, so long as it's repeatable.
- Only the leftovers of a split or a merge are called that. The piece that got paired is judged like any other pair, so a range cut in two is usually one pair with loose edges and one `split`.
- Of a range that's partly in an ignored region, only the part outside counts. It isn't dropped whole, unless it's left over and sticks out by no more than the tolerance. Such a reference counts if it's paired and not otherwise, so two programs' recall can have slightly different totals. With a wide tolerance, a tiny region excuses a lot: at 100, ignoring 70..71 excuses a missed 0..150.
- A range with `start == end` is refused. A single point needs a length of one.
- Ranges that don't overlap aren't paired, so 11..12 for 10..11 is a miss and an invention at any tolerance.
- Pairing goes by overlap, before labels and never by share. So a long prediction can take a good one's hit, and a delay within the tolerance can confuse the labels of short ranges. Overlap even outranks a correct pair. At a tolerance of 1, the reference 0..10 goes to a wrongly labeled 0..1000 in its layer, and a rightly labeled 0..9 is `invented`.
- A `correct` pair keeps its lenient credit at any least share.
- A graze that's longer than the tolerance is a merge or a split.
- A tie between wrong labels may blame the same one every time.
- An edge is `exact` if only ignored positions lie between it and the reference's.
- The summary doesn't give the least share.
- A habit speaks only of the measured pairs, and can mislead where ranges nest, or edges are off by about half a range.
- Deep piles within a layer aren't expected, and may take as long as README.md says. So may some shapes that are only ten deep.
