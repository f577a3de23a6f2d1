# Reviews

## 2027-01-09, at 2971420
**No bug found.** All of this was tried from separate programs that import the package.

- **Known answers.** 150 random sets of 2 to 5 overlapping streams, with mixed capacities, many ties and weights up to 10^18, each over 40,000 seeds. None of 1,165 estimates from `compare` and `freed_by_each` was biased (the worst mean was 3.0 of its standard errors off), and no standard error was too small on average.
- **Edges.** The greatest weight, hash, seed and capacity, the hash with the highest possible priority, and merging a sketch with itself. Seven types of label, among them empty, odd and 1 MB texts, read back equal from JSON and bytes.
- **Damage.** 23 million copies of saved sketches with Text labels, with a byte changed or inserted, or a run lost, repeated or zeroed. Each was refused, or kept all but its labels.
- **Upgrades.** Builds of the three saved formats read each other's files just as the README says. Its `stet accept` step works, and so does adding a field with a default to a label.
- **Speed.** Seven patterns of hash and four of weight, 2 million groups, a 186 MB file, 300,000 sketches merged and compared, and 2 million raises of a capacity. None took over 4 s.
- The README's three examples and the demo print what it says.

### For the owner to decide
The README or NOTES.md names each of these gaps. They're here because they could hurt a user.

1. **A sketch that has overflowed can't be raised** (the open question in NOTES.md). At capacity 1,000 with 1,001 items or more, `set_capacity(10_000)` is refused, so the ticket's host still can't join its store. Refusing is right, since the dropped items are gone. But it also means that one mistyped setting can't be undone: an exact sketch of 500 items, lowered to 10, goes to `about 2654468 ± 874191` (truly 2,048,000) and can't go back to 1,000.
2. **A stream that shares nothing can seem to free nothing.** At capacity 1,000, beside 1 TB in 1 MB blocks, a stream of 100 other blocks totals `exactly 100000000`. `freed_by_each` gives it `about 0 ± 1012157245`, and an empty breakdown that shows no error at all. A caller that goes by `.value()` or the breakdown could delete the only copy.
3. **A file with no checksum can give a wrong exact total.** In `first_estimated` of tests/old_files.tests, changing `"capacity":3` to `7` turns `about 806595 ± 536658` into `exactly 6184`. Today's JSON does the same once both checksum fields are gone. A caller can't ask to refuse such files.
4. **Whoever chooses the hashes can skew a total,** and the default seed of 0 is known to all. 1,001 blocks of 4096 bytes, picked from hashes 0 to 9,999,999 for their priority, give `about 41720511820 ± 1319913187` at capacity 1,000. They truly weigh 4,100,096. That matters if totals set bills or quotas.

Two more behave as the owner has already settled. A saved label changed from `mail` to `mall` reads back as an exact group, and a repeat at the same weight can take an item over with a label that sorts earlier.
