# Notes

## Open questions
- Is it enough to raise a capacity only while the sketch is exact? The ticket "Change a sketch's capacity" asks to raise any sketch's, but one that has overflowed can't get back the items that it dropped. With more room it would call a part of its stream the exact total, or at best stay an estimate though its items fit, and its merges wouldn't give the sketch of the combined stream. Rules 3 to 5 outrank the ticket, so that raise is refused. A host that has outgrown 1,000 still has to be started again to join a store at 10,000, or else the store lowered to 1,000.

## Rules that must always hold
1. Nothing is counted twice. An item counts once, at its greatest weight.
2. Repeating an item at a lower weight, or at the same weight and label, never changes the summary.
3. Merging in any order gives exactly the sketch of the combined stream.
4. While every distinct item fits, totals are exact and say so. A comparison is exact just when every sketch in it is, and each of its answers says whether it is. No other total is called exact.
5. Estimates are right on average, overall and for any condition on labels. So are a comparison's, also when an item's weight differs between streams.
6. A sketch holds a fixed number of items, however long its stream is.
7. If everything on one side of a comparison is also on the other, at least as heavy, its *only* answer is 0, exact or estimated, for any seed and capacities.
8. No answer is negative, and a comparison's three parts add up to the whole, to within float rounding for estimates.
9. Reordering a side's sketches, or listing one twice on that side, changes no comparison. Swapping the sides only swaps the two *only* answers.
10. What deleting a sketch would free is *only first*, with it on the first side and all the rest on the second.
11. Every release reads the files of all those before it.
12. Asking for the capacity that a sketch already has succeeds, and changes nothing.
13. Lowering a capacity in two steps gives the same sketch as lowering it in one.
14. A sketch whose capacity was changed can be saved, and reads back equal.

## Other rules
- An arrival that weighs 0 doesn't count toward the capacity, and doesn't give its label a place in a breakdown.
- A sketch with just one item more than its capacity can't be raised either. It has dropped nothing yet, but it equals the sketch of a longer stream that has.
- A standard error allows for one item that the sample missed, so it's never 0, even when nothing matches.
- The sample size of a comparison's answer counts just the sampled items that add something to that answer.
- An exact sketch never makes a comparison rougher, whatever its capacity.
- The time to report what each sketch would free doesn't grow with the square of their number.
- Saved sketches are written alike if they're equal. An item's priority has to stay the same in later releases, or they would no longer merge correctly.
