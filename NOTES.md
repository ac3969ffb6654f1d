# Notes

## Open questions
SPEC.md is silent on these, so each has an answer for now.
- **What does lenient scoring forgive?** Edges, but not labels. A pair with the right label earns lenient credit however little it overlaps.
- **Which ranges of a split or a merge are called that?** The ones left over. The piece that got paired is judged like any other pair, so a range cut in two is usually one pair with loose edges and one `split`.
- **What of a range that's partly in an ignored region?** Only the part outside counts. It isn't dropped whole.

## Rules that must always hold
1. Every reference range and every predicted range falls into exactly one category, and is counted once.
2. One long prediction never earns credit for several references, and one reference never gives credit to several predictions.
3. No other way of pairing the ranges has a greater total overlap.
4. The lenient score is never below the strict one.
5. Totals across documents come from summed counts, and never from averaged scores.
6. What's marked inside an ignored region neither helps nor hurts.
7. The order in which I list my ranges doesn't change my results.
