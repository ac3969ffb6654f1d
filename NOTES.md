# Notes

## Rules that must always hold
1. Every reference range and every predicted range falls into exactly one category, and is counted once.
2. One long prediction never earns credit for several references, and one reference never gives credit to several predictions.
3. No other way of pairing the ranges that keeps to the layers has a greater total overlap.
4. The lenient score is never below the strict one, whether for the whole tally, for any label or for the macro average.
5. Totals across documents come from summed counts, and never from averaged scores.
6. What's ignored neither helps nor hurts. A range that's wholly inside an ignored region changes no other result, and nor does inserting more text inside one and moving what follows along.
7. The order in which the ranges are listed changes neither the tally, nor what becomes of each range.
8. Each layer's ranges get just the outcomes that they'd get if they were compared alone, apart from the indexes.
9. The labels' rows add up to the tally's own counts, hits and edge shifts, leaving aside what's ignored.
10. The least share only decides which pairs earn lenient credit, and raising it never raises a lenient score.
11. Rivals, as README.md defines them, only decide which edges are measured. A pair with the right label has both measured just when it has no rival, in the tally and in its label's row.

## Other rules
- If several pairs cover equally much of a leftover beyond their own partners, its merge or split names the range that starts first.
- A tie that remains after README.md's tie-breaks depends only on the positions and labels in that chain of overlapping ranges, including the parts that are ignored.
- Ignored regions that touch or overlap act as one, and an empty one ignores nothing.
- A reference that sticks out of an ignored region by no more than the tolerance counts if it's paired and not otherwise, so two programs' recall can have slightly different totals. With a wide tolerance, a tiny region excuses a lot: at 100, ignoring 70..71 excuses a missed 0..150.
- Confusions with the same count are listed in the order of their labels' bytes.
- If several inputs are bad, `compare` reports the first: the tolerance, and then the references, predictions, regions and groups in order, and last the least share. Of the labels that are in two groups, it names the first, in reading order, that an earlier group has.
- The summary prints a score that has nothing to divide by as "n/a", and a mean shift that rounds to zero as 0.00, never -0.00. It leaves out the table of labels if there are no rows.
