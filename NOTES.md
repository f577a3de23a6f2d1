# Notes

## Open questions
None.

## Rules that must always hold
1. An item counts once, at its greatest weight. Repeating it at a lower weight, or at the same weight and label, never changes the sketch.
2. A sketch holds a fixed number of items, however long its stream is.
3. Merging in any order gives exactly the sketch of the combined stream.
4. Changing a capacity gives the sketch that the stream would have given at the new one, in however many steps. So asking for the same capacity succeeds and changes nothing, and a capacity can be raised only while the sketch is exact.
5. While every distinct item fits, totals are exact and say so. A comparison is exact just when every sketch in it is, and each of its answers says whether it is. No other total is called exact.
6. Estimates are right on average, overall and for any condition on labels. So are a comparison's, also when an item's weight differs between streams.
7. No answer of a comparison is negative, and its three parts add up to the whole, to within float rounding for estimates. If everything on one side is also on the other, at least as heavy, that side's *only* answer is 0, exact or estimated, for any seed and capacities.
8. Reordering a side's sketches, or listing one twice on that side, changes no comparison. Swapping the sides only swaps the two *only* answers.
9. What deleting a sketch would free is *only first*, with it on the first side and all the rest on the second.
10. Any sketch can be saved, and ordinary reading gives back an equal one, in that release and every later one. An item's priority stays the same in those too, or old sketches would no longer merge correctly.
11. Strict reading accepts a file just when ordinary reading does and the file has a checksum, and gives the same sketch.
12. Saved as the README shows, an old label is upgraded just once, however often it's saved and read again.
13. A new release never asks a program that saves a `Sketch` to confirm `Sketch:same`. So the code that saves and reads one can't be reshaped. saving.stet says why.

## Other rules
- A sketch with just one item more than its capacity can't be raised. It has dropped nothing yet, but it equals the sketch of a longer stream that has.
- A standard error allows for one item that the sample missed, so it's never 0, even when nothing matches.
- The sample size of a comparison's answer counts just the sampled items that add something to that answer.
- The time to report what each sketch would free doesn't grow with the square of their number.
- Equal sketches are written alike.
- A `checksum` of null counts as absent, and so does a `checksum_copy` that has the value reserved for "no copy". If both are absent, strict reading fails with `no_checksum`, even if the items are damaged too.
- An upgrade converts just the label that each item has. If it changes how labels sort, ties that were already settled stay as they were.
