# Accuracy and speed
This is priority sampling. An item's priority is its weight divided by a fraction that comes from its hash and the seed. The sketch keeps the `capacity` highest, and one more as the cutoff, and counts each kept item as its weight divided by its chance of beating that cutoff.

The overall total's standard error is at most 1 / √(capacity − 1) of it, whatever the weights: about 3% at a capacity of 1,000, and 1% at 10,000. At a capacity of 1 it has no bound. A condition that covers little of the weight is rougher, so look at its `standard_error` and `sample_size`. An estimate is a float, so it's rounded to about 16 digits, which its standard error doesn't count. Someone who knows the seed and chooses the hashes can skew an estimate, so choose a seed and keep it secret.

**With a small sample, the standard error is rough too.** Any estimate that rests on fewer than 10 items prints that number, as in `about 0 ± 1974622 (small sample: 0)`. There 100 giant items had filled the sketch, and the light ones that were asked about truly weighed 9900000, five standard errors away.

## When a comparison is rough
A comparison samples every stream as thinly as the most thinly sampled one, which is about the one with the most weight for its capacity. An exact sketch never thins it. So thirty hosts of like size each get nearly their own sketch's accuracy, but look at `standard_error` and `sample_size` in these cases:
- A small stream is beside a huge one. Beside 1 TB at a capacity of 1,000, each sampled block stands for about 1 GB, so a stream of 100 MB will mostly show as 0 ± 1 GB, even if its own sketch is exact. Give the huge stream a greater capacity from the start.
- The answer is a small part of the streams. A night that adds 3% is about 18% off at a capacity of 1,000. It's the same when many blocks each grow a little.

**An estimated answer's breakdown may miss groups that truly add something, or be empty.** That of the small stream above is mostly empty, though it may be the only copy of its data. So neither an estimate of 0 nor an empty breakdown shows that deleting a stream would lose nothing, unless the answer's `is_exact()` is true. Ask the answer, and not the stream's own sketch.

## Speed
On 100 million arrivals, test/long_streams.stet took 10 to 30 ns for each at a capacity of 1,000, and 15 to 120 ns at 100,000, where a sketch takes about 15 MB. Raising a capacity is immediate, and lowering one costs a merge: about 0.5 s from a million items to half as many. A total looks at every item that's held, and an estimate for a condition also lists those that match, so `total()` is faster than `total_where(_ => true)`. A comparison looks at every item once too: `freed_by_each` took about 0.2 s for 365 sketches at a capacity of 10,000.

## Demo
demo/main.stet sketches a month of backups from three hosts, whose true total is 11070 MB. Deleting any one of them truly frees 3598 MB. In the package's folder, `stet build demo/main.stet -o tmp/demo && tmp/demo` prints:

    oak: 3869 ± 10 MB
    elm: 3859 ± 9 MB
    ash: 3857 ± 9 MB
    all hosts: 10862 ± 132 MB
      mail: 174 ± 31 MB
      photos: 10389 ± 122 MB
      system: 299 ± 40 MB
    without photos: 472 ± 51 MB
    deleting oak frees 3602 ± 5 MB
    deleting elm frees 3593 ± 5 MB
    deleting ash frees 3591 ± 5 MB
