# Reviews

## 2027-01-07, at b15def0
I found one bug. The least share has none that I could find.

### Bug: ties make up a habit of being early
**Input.** At a tolerance of 1, compare the reference 10..20 with the predictions 9..19 and 11..21, all with one label. Add up five such documents, or repeat the three ranges five times in one, 100 apart.

**The right answer** is no habit at either edge. The document is its own mirror image, with one prediction just as late as the other is early, and README.md says that a habit is "which way the errors lean".

**The program** gives both edges 5 early and 0 late, a mean shift of -1.00 and the habit `early`. It gives the mirrored input `early` too.

It shows on ordinary data, from a detector that sometimes reports a thing twice. I took 2,000 references of length 20, 100 apart, at a tolerance of 2. Each prediction was its reference moved by -2 to 2, evenly at random, so there's no habit to find. Of 100 such documents:

| References that are predicted twice | `early` | `late` | No habit | `early` once mirrored |
|-|-|-|-|-|
| None | 1 | 4 | 95 | 4 |
| 30% | 65 | 0 | 35 | 65 |
| All | 100 | 0 | 0 | 100 |

It needs neither a tolerance nor predictions that overlap each other. The 1,000 references 0..10, 10..20 and so on, with the 1,001 predictions -5..5, 5..15 and so on, are their own mirror image too, and give 999 early to 0 late.

NOTES.md lets a remaining tie fall arbitrarily, and the owner has agreed that it may decide a hit. But these ties keep falling the same way, and the developer is told, with no warning, of a bias that their program doesn't have.

### For the owner to decide
These follow the rules as they're written, but could mislead a user.
1. **Should a `correct` pair be exempt from the least share?** This is the open question in NOTES.md. At a tolerance of 250, the prediction 199..400 for the reference 0..200 has a share of 1 in 400, and is a lenient hit at 50. The ticket rules that out, but SPEC.md rules out a lenient score below the strict one, so one of them has to give.
2. **Should a long prediction take a good one's hit away?** At 50, the prediction 0..99 is a lenient hit for the reference 0..100. Add the prediction 0..1000, and lenient recall falls from 1 to 0, and 0..99 is `invented`. That's because the least share never changes a pairing.
3. **Should a reference with several predictions count toward a habit?** Even with no tie, the widest prediction tends to be the one that's paired and measured. With two predictions for each of 2,000 references, and each edge moved by -1 to 1 at random, 100 of 100 documents were said to start early and end late.
4. **Should the summary say what the least share was?** Its lenient line reads the same at 0, at 50 and for a total that mixes them.

### What I tried
- The README's example, and a caller of my own, built in another project.
- 100,000 random documents of up to 25 ranges a side, against a separate model with its own solver. They had many ties, repeats, ignored regions, every kind of layer, least shares from 0 to 100 and both ends of the Ints. Pairings' weights, outcomes, scores, rows, macro averages, confusions, shifts and totals all agreed. Shuffling the input, or comparing a layer alone, changed no outcome.
- The edges of the least share, the order of refusals, an empty document, a tally added to itself, and empty, accented, wide and control-character labels in the summary.
- A million ranges a side: 1 to 2 s for chains, speech and 100,000 labels, and 10 s at worst, for a growing chain under one long reference. None took over 620 MB. Of 1,500 random mixes of frames, sliding windows and long ranges, tens of thousands to a side, none took over 0.6 s. I didn't time deep piles, which the owner has settled.
- Three slips, planted together in a copy, which left every claim proved: a tie-break that prefers fewer correct pairs, a label's precision divided by the wrong count, and a bad prediction reported as a bad reference. The program has none of them, but they show where the proofs stop.
