# Notes

## Open questions
**Which label does an item have when it arrives under several?** SPEC.md doesn't say, and in one case its rules conflict. If a hash arrives at the same weight under two labels, keeping the first would make merging depend on order, and keeping any other lets the second arrival change the summary. Counting it under both would count its bytes twice.

We decided that the hash alone identifies an item, that it has the label of its heaviest arrival, and that a tie goes to the label that sorts first. So an arrival at the same weight under an earlier label isn't treated as a repeat: it moves the item to that label, and leaves the overall total alone. A block that two hosts share therefore counts for just one of them in a breakdown. To ask how much each host holds, shared or not, keep a sketch for each host and merge them for the overall total.

**Should a damaged label make a saved sketch be refused?** Today it doesn't. Changing "elm" to "elo" in a file gives "exactly 0" for elm, with no warning, though the overall total stays right. A checksum over labels would catch that, but callers could then no longer add a field to their label's type and still read their files.

**How long must files from the first two releases be read?** Today they always are, so damage to one can give a wrong total that's called exact. Refusing them would close that gap, once their owners have saved them again.

## Rules that must always hold
1. Nothing is counted twice. An item counts once, at its greatest weight.
2. Repeating an item at the same or a lower weight never changes the summary. The one exception is the tie between labels, above.
3. Merging in any order gives exactly the sketch of the combined stream.
4. While every distinct item fits, totals are exact and say so. No other total is called exact.
5. Estimates are right on average, overall and for any condition on labels.
6. A sketch holds a fixed number of items, however long its stream is.

## Other rules
- An arrival that weighs 0 doesn't count toward the capacity, and doesn't give its label a place in a breakdown.
- A standard error allows for one item that the sample missed, so it's never 0, even when nothing matches.
- Saved sketches are written alike if they're equal. An item's priority has to stay the same in later releases, or they would no longer merge correctly. Every release reads the files of those before it.
