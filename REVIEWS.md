# Reviews

## 2027-01-09, at 2971420
**No bug found.** All of this was tried from separate programs that import the package.

- **Known answers.** 150 random sets of 2 to 5 overlapping streams, with mixed capacities, many ties and weights up to 10^18, each over 40,000 seeds. None of 1,165 estimates from `compare` and `freed_by_each` was biased (the worst mean was 3.0 of its standard errors off), and no standard error was too small on average.
- **Edges.** The greatest weight, hash, seed and capacity, the hash with the highest possible priority, and merging a sketch with itself. Seven types of label, among them empty, odd and 1 MB texts, read back equal from JSON and bytes.
- **Damage.** 23 million copies of saved sketches with Text labels, with a byte changed or inserted, or a run lost, repeated or zeroed. Each was refused, or kept all but its labels.
- **Upgrades.** Builds of the three saved formats read each other's files just as the README says. Its `stet accept` step works, and so does adding a field with a default to a label.
- **Speed.** Seven patterns of hash and four of weight, 2 million groups, a 186 MB file, 300,000 sketches merged and compared, and 2 million raises of a capacity. None took over 4 s.
- The README's three examples and the demo print what it says.

### For the owner to decide
The README or NOTES.md names each of these gaps. They're here because they could hurt a user.

1. **A sketch that has overflowed can't be raised** (the open question in NOTES.md). At capacity 1,000 with 1,001 items or more, `set_capacity(10_000)` is refused, so the ticket's host still can't join its store. Refusing is right, since the dropped items are gone. But it also means that one mistyped setting can't be undone: an exact sketch of 500 items, lowered to 10, goes to `about 2654468 ± 874191` (truly 2,048,000) and can't go back to 1,000.
2. **A stream that shares nothing can seem to free nothing.** At capacity 1,000, beside 1 TB in 1 MB blocks, a stream of 100 other blocks totals `exactly 100000000`. `freed_by_each` gives it `about 0 ± 1012157245`, and an empty breakdown that shows no error at all. A caller that goes by `.value()` or the breakdown could delete the only copy.
3. **A file with no checksum can give a wrong exact total.** In `first_estimated` of tests/old_files.tests, changing `"capacity":3` to `7` turns `about 806595 ± 536658` into `exactly 6184`. Today's JSON does the same once both checksum fields are gone. A caller can't ask to refuse such files.
4. **Whoever chooses the hashes can skew a total,** and the default seed of 0 is known to all. 1,001 blocks of 4096 bytes, picked from hashes 0 to 9,999,999 for their priority, give `about 41720511820 ± 1319913187` at capacity 1,000. They truly weigh 4,100,096. That matters if totals set bills or quotas.

Two more behave as the owner has already settled. A saved label changed from `mail` to `mall` reads back as an exact group, and a repeat at the same weight can take an item over with a label that sorts earlier.

## 2027-01-09, at 508caaf
**No bug found.** This looked where the review above didn't, also from separate programs.

- **An independent model,** in Python with exact fractions, over 520,000 mixed calls: adding, copying, merging, changing capacities, saving, comparing, and totaling a `Portion` after its sketch had changed. Half the runs had hashes built to tie in priority or to have extreme draws. Totals, breakdowns, sample sizes, refusals and JSON all matched, and estimates and standard errors did to 14 digits.
- **Other targets.** JavaScript, Wasm and development builds gave the native build's answers and saved forms for those calls, to the last bit.
- **Labels.** Fourteen types, among them i128, lists, decimals, moments, an empty record and text that looks like a saved sketch. Ties, the order of groups and reading back were right for each.
- **Files.** A file cut at any byte, or written twice over, was refused. Of 430,000 saves torn between two versions, none read as a third sketch. Sketches in a caller's maps, lists and optionals read back equal.
- **Churn.** Up to 50 million arrivals that keep displacing, growing or relabeling items, 10 million small merges and 10 million refused calls. Memory didn't grow with the stream, and none took over about 6 s. Sixteen tasks' sketches merged into that of their whole stream.
- **Error bars,** over 10,000 seeds. For conditions and comparisons on blocks of like weight, at least 94% of estimates were within two standard errors. Plain and shifted ids were as accurate as the README says.
- The package releases, and so does an importer that says `must only panic explicitly`. `stet prove deps` passes there.

### For the owner to decide
The four gaps above still stand. These three break no rule either, but could hurt a user.

5. **Changing a label's type can give a wrong exact breakdown.** The README says that you may change it, but not how to do that safely. Save a sketch with one arrival, of weight 100 and label `Source { host: "oak", age: 2 }`, as the README shows.
   - With JSON, rename `age` to `weeks: u32 = 0`. The program builds with no error, and the old file's breakdown by that field is `0: exactly 100`, where it was `2: exactly 100`. With bytes, the build stops.
   - In either format, give `Source` `is_saved = true`, and later a version 2 whose `upgrade` multiplies `age` by 7. The upgrade never runs, so the old file gives `2` for `14`. `stet check` does warn of that, but the `:same` words that it offers, like those that the README recommends for another case, let it through.
   - If the sketch was saved from the start inside the caller's own record with `is_saved = true`, the rename stops the build and the upgrade runs.
6. **Rebuilding a sketch from `items()` gives a wrong total that can be called exact.** It's the obvious way around a refused raise, or to change a seed or labels, and the README doesn't warn against it. At capacity 1,000, hashes 0 to 999,999 at weight 4096 total `about 4145796076`. Adding that sketch's items to a new one at 10,000 gives `exactly 4100096`, a thousand times too little.
7. **Where a few giants fill the sketch, the rest have poor error bars.** At capacity 100, take 100 items of weight 10^9 and 9,900 of weight 1,000, and total just the light ones. Only 86% of seeds were within two standard errors, and 73 of 10,000 were more than five off. The README does say to look at `sample_size`, but a printed total leaves that out.
