# Notes

## Open questions
None.

## Rules that must always hold
1. Nothing is counted twice. An item counts once, at its greatest weight.
2. Repeating an item at a lower weight, or at the same weight and label, never changes the summary.
3. Merging in any order gives exactly the sketch of the combined stream.
4. While every distinct item fits, totals are exact and say so. A comparison is exact just when every sketch in it is, and each of its answers says whether it is. No other total is called exact.
5. Estimates are right on average, overall and for any condition on labels. So are a comparison's, also when an item's weight differs between streams.
6. A sketch holds a fixed number of items, however long its stream is.
7. If everything on one side of a comparison is also on the other, at least as heavy, its *only* answer is 0, exact or estimated, for any seed and capacities.
8. No answer is negative, and a comparison's three parts add up to the whole, to within float rounding for estimates.
9. Reordering a side's sketches, or listing one twice on that side, changes no comparison. Swapping the sides only swaps the two *only* answers.
10. What deleting a sketch would free is *only first*, with it on the first side and all the rest on the second.
11. Every release's ordinary reading accepts the files of all those before it.
12. Asking for the capacity that a sketch already has succeeds, and changes nothing.
13. Lowering a capacity in two steps gives the same sketch as lowering it in one.
14. A sketch whose capacity was changed can be saved, and reads back equal.
15. A capacity can be raised only while the sketch is exact.
16. Saved as the README shows, an old label is upgraded just once, however often it's saved and read again.
17. Strict reading accepts a file just when ordinary reading does and the file has a checksum, and gives the same sketch.

## Other rules
- An arrival that weighs 0 doesn't count toward the capacity, and doesn't give its label a place in a breakdown.
- A sketch with just one item more than its capacity can't be raised either. It has dropped nothing yet, but it equals the sketch of a longer stream that has.
- A standard error allows for one item that the sample missed, so it's never 0, even when nothing matches.
- The sample size of a comparison's answer counts just the sampled items that add something to that answer.
- An exact sketch never makes a comparison rougher, whatever its capacity.
- The time to report what each sketch would free doesn't grow with the square of their number.
- Saved sketches are written alike if they're equal. An item's priority has to stay the same in later releases, or they would no longer merge correctly.
- A `checksum_copy` that has the value reserved for "no copy" counts as absent, and so does a `checksum` of null.
- Strict reading of a file with no checksum fails with `no_checksum`, even if its items are damaged too.
- An upgrade converts just the label that each item has. If it changes how labels sort, ties that were already settled stay as they were.
