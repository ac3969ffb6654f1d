# Reviews
Both bugs below are fixed, by README.md's rule on rivals, and the owner has settled the questions, as NOTES.md records.

## 2027-01-07, at b15def0
I found one bug. The least share has none that I could find.

### Bug: ties make up a habit of being early
**Input.** At a tolerance of 1, compare the reference 10..20 with the predictions 9..19 and 11..21, all with one label. Add up five such documents, or repeat the three ranges five times in one, 100 apart.

**The right answer** is no habit at either edge. The document is its own mirror image, with one prediction just as late as the other is early, and README.md says that a habit is "which way the errors lean".

**The program** gives both edges 5 early and 0 late, a mean shift of -1.00 and the habit `early`. It gives the mirrored input `early` too.

It shows on ordinary data, from a detector that sometimes reports a thing twice. I took 2,000 references of length 20, 100 apart, at a tolerance of 2. Each prediction was its reference moved by -2 to 2, evenly at random, so there's no habit to find. Of 100 such documents:

| References that are predicted twice | `early` | `late` | No habit | `early` once mirrored |
|-|-|-|-|-|
| None | 1 | 4 | 95 | 4 |
| 30% | 65 | 0 | 35 | 65 |
| All | 100 | 0 | 0 | 100 |

It needs neither a tolerance nor predictions that overlap each other. The 1,000 references 0..10, 10..20 and so on, with the 1,001 predictions -5..5, 5..15 and so on, are their own mirror image too, and give 999 early to 0 late.

NOTES.md lets a remaining tie fall arbitrarily, and the owner has agreed that it may decide a hit. But these ties keep falling the same way, and the developer is told, with no warning, of a bias that their program doesn't have.

### For the owner to decide
These follow the rules as they're written, but could mislead a user.
1. **Should a `correct` pair be exempt from the least share?** This is the open question in NOTES.md. At a tolerance of 250, the prediction 199..400 for the reference 0..200 has a share of 1 in 400, and is a lenient hit at 50. The ticket rules that out, but SPEC.md rules out a lenient score below the strict one, so one of them has to give.
2. **Should a long prediction take a good one's hit away?** At 50, the prediction 0..99 is a lenient hit for the reference 0..100. Add the prediction 0..1000, and lenient recall falls from 1 to 0, and 0..99 is `invented`. That's because the least share never changes a pairing.
3. **Should a reference with several predictions count toward a habit?** Even with no tie, the widest prediction tends to be the one that's paired and measured. With two predictions for each of 2,000 references, and each edge moved by -1 to 1 at random, 100 of 100 documents were said to start early and end late.
4. **Should the summary say what the least share was?** Its lenient line reads the same at 0, at 50 and for a total that mixes them.

### What I tried
- The README's example, and a caller of my own, built in another project.
- 100,000 random documents of up to 25 ranges a side, against a separate model with its own solver. They had many ties, repeats, ignored regions, every kind of layer, least shares from 0 to 100 and both ends of the Ints. Pairings' weights, outcomes, scores, rows, macro averages, confusions, shifts and totals all agreed. Shuffling the input, or comparing a layer alone, changed no outcome.
- The edges of the least share, the order of refusals, an empty document, a tally added to itself, and empty, accented, wide and control-character labels in the summary.
- A million ranges a side: 1 to 2 s for chains, speech and 100,000 labels, and 10 s at worst, for a growing chain under one long reference. None took over 620 MB. Of 1,500 random mixes of frames, sliding windows and long ranges, tens of thousands to a side, none took over 0.6 s. I didn't time deep piles, which the owner has settled.
- Three slips, planted together in a copy, which left every claim proved: a tie-break that prefers fewer correct pairs, a label's precision divided by the wrong count, and a bad prediction reported as a bad reference. The program has none of them, but they show where the proofs stop.

## 2027-01-07, a second review, at c31bd11
I found one more bug. It needs no tie, so it's separate from the one above, which is still open.

### Bug: a program that ends late is told that it ends early
**Input.** With the default options, add up 100 documents. Each has the references 0..100 speech and 100..200 music, and one prediction. In 95 of them that's 0..101 speech, and in the other 5 it's 0..99 speech.

**The right answer** is that the ends' habit is `late`, or at worst none, but never `early`. All 100 predictions are paired with the speech, and 95 of them end late. SPEC.md promises "any habit of starting early or ending late", and README.md says that a habit is "which way the errors lean".

**The program** gives the ends 5 early and 0 late, a mean shift of -1.00 and the habit `early`. It calls the music `merged` 95 times. Without the music reference, the same predictions get 5 early, 95 late and `late`.

Splits do the reverse. Against the one reference 0..100 speech, take the predictions 0..99 speech and 99..200 music 95 times, and 0..101 speech and 101..200 music 5 times. The ends' habit is `late`.

It shows on ordinary data, where references are end to end and a detector misses some. I took 2,000 references of length 100, with one label. The predictions were the same ranges, with each boundary moved by -10 to 10, evenly at random, and some left out at random. So there's no habit to find. Of 100 such documents:

| Predictions left out | Tolerance | Starts `late` | Starts `early` | Ends `early` | Ends `late` |
|-|-|-|-|-|-|
| None | 0 | 4 | 4 | 4 | 5 |
| 10% | 0 | 35 | 0 | 37 | 0 |
| 20% | 0 | 88 | 0 | 87 | 0 |
| 30% | 0 | 99 | 0 | 100 | 0 |
| 20% | 5 | 40 | 0 | 43 | 0 |
| 20% | 10 | 6 | 2 | 4 | 2 |

The program keeps to README.md's rule that a pair in a split or a merge isn't measured, so a fix may need a rule to change. I count it as a bug because the developer is told, with no warning, to move an edge the wrong way.

### For the owner to decide
1. **Should a graze of one unit be a merge?** At the default tolerance, with the references 0..100 and 100..1000, the prediction 0..101 makes the second `merged` and not `missed`, though it covers 1 of its 900 units.
2. **Should a detector that's always within the tolerance be blamed for wrong labels?** At a tolerance of 20, take the references 0..100 a, 100..120 b, 120..140 c and 140..240 d, and predict each one 15 late. Every prediction overlaps its own reference and would be `correct` for it. The report has two correct pairs, a miss, an invention and "c taken for b". That follows from "overlap outranks a correct pair", which is settled, but here the detector got no label wrong.
3. **Should a tie between wrong labels always blame the same one?** Give each of 1,000 references labeled cat two predictions with its edges, labeled ann and bob, in random order. The confusions say that cat was taken for ann 1,000 times, and never for bob. Whoever fixes the first review's bug should try this too.
4. **Should an edge that's inside an ignored region count as `exact`?** With 10..100000 ignored, the prediction 0..100000 has an exact end for the reference 0..10. Such edges pull the mean shift toward zero.
5. **Is nearly a minute acceptable at a depth of ten?** README.md says about 10 s. For i below a million, take the references 2i²..2(i+1)², nine more that each cover all of those, and the predictions 2i(i+1)..2(i+1)(i+2). That took 51 to 57 s, and 2 s with the sides swapped. A million short references in three interleaved series, under 400,000 windows ten deep, took 54 s. Both shapes are contrived, so I don't count this as a bug.

### What I tried
All of it went through a caller of my own, built in another project.
- Detectors with a known habit or none, with misses, inventions and delays, on ranges that are end to end.
- 12,000 random documents full of ties, 600 of them with 300 to 1,500 ranges a side. No outcome changed when I inserted text in an ignored region, put the document between two copies of itself, added wholly ignored ranges, or gave the regions as repeated single units. Mirroring changed no overall score, though a tie can turn `merged` into `missed`, or `wrong_label` into `wrong_label_and_edges`.
- 20,000 random mixes of frames, windows and long ranges, about ten deep at most, in search of slow shapes, and then 39 shapes with up to a million ranges a side. Apart from the two above, none took over 24 s, and none panicked.
- Four kinds of pile in which all the ranges overlap. The slowest had them all start at 0, and took 7 s for 900 a side and 216 s for 3,000, where README.md says 4 s and about two minutes. Most of these times were taken with three runs going at once.
- The demo, which prints demo/expected.txt.
