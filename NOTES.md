# Notes

## Open questions
SPEC.md is silent on these, so each has an answer for now.
- **What does lenient scoring forgive?** Edges, but not labels. A pair with the right label earns lenient credit however little it overlaps, as 999..2000 does for 0..1000. The alternative is a least share of overlap.
- **Which ranges of a split or a merge are called that?** The ones left over. The piece that got paired is judged like any other pair, so a range cut in two is usually one pair with loose edges and one `split`.
- **What of a range that's partly in an ignored region?** Only the part outside counts. It isn't dropped whole, unless it's left over and sticks out by no more than the tolerance. Such a reference counts if it's paired and not otherwise, so two programs' recall can have slightly different totals. With a wide tolerance, a tiny region excuses a lot: at 100, ignoring 70..71 excuses a missed 0..150. The alternative is to excuse only what's wholly inside.
- **Can a range be a single point?** Not with `start == end`, which is refused. Give it a length of one.
- **Should ranges pair if they're within the tolerance but don't overlap?** They don't, so 11..12 for 10..11 is a miss and an invention at any tolerance. That's hard on very short events.
- **Should overlap really outrank a correct pair?** It does, since SPEC.md asks for the greatest total overlap. At a tolerance of 1, the reference 0..10 goes to a wrongly labeled 0..1000, and a rightly labeled 0..9 is `invented`. The alternative is to pair correct ranges first.

## Rules that must always hold
1. Every reference range and every predicted range falls into exactly one category, and is counted once.
2. One long prediction never earns credit for several references, and one reference never gives credit to several predictions.
3. No other way of pairing the ranges has a greater total overlap.
4. The lenient score is never below the strict one.
5. Totals across documents come from summed counts, and never from averaged scores.
6. A range that's wholly inside an ignored region neither helps nor hurts.
7. The order in which I list my ranges doesn't change my results: neither the tally, nor what becomes of each range.
8. Inserting more text inside an ignored region, and moving what follows along, doesn't change my results.

## Other rules
- If several pairs could have merged or split a leftover, its outcome names the one that covers most of it beyond its own partner, and then the one that starts first.
- If pairings still tie after the README's tie-breaks, the choice is arbitrary but repeatable. It depends only on the positions and labels in that chain of overlapping ranges, including the parts that are ignored.
- Ignored regions that touch or overlap act as one, and an empty one ignores nothing.
- Confusions with the same count are listed in the order of their labels' bytes.
- If several inputs are bad, `compare` reports the first: the tolerance, and then the references, predictions and regions in order.
- The summary prints a score that has nothing to divide by as "n/a".
