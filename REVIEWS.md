# Reviews

## 2027-01-07, after streams could be stopped
**No bug was found.** All of this was tried from programs that import the package.

- 4,000 random histories of 80 steps, against a new model in exact fractions. They had every report, claims,
  copies and restarts, tied times, alike streams, stops that were off by a unit or a microsecond, and the
  largest amounts and times. Every answer, refusal and read agreed.
- Saving, restoring and then stopping a stream, with ten kinds of holder, including optionals, tuples, bytes,
  records, and texts that are empty, have a NUL or take 20 MB. A program that does this with its own kind
  of holder passes `stet release`.
- Saves that were cut, doubled, changed or older than a claim were refused. Five ways to copy a pool or get
  at its fields didn't compile.
- 100,000 streams, each stopped at once, took 64 ms with 10 holders and 73 ms with 5 million. That pool was
  saved and restored in 4 s. A million identical streams were started, restored and ended in under a second.

### For the owner to decide
These follow the ticket or are in the notes, but could hurt a user. The worst is first.

1. **A save from before a stop pays out what the stop returned.** Ann has the only stake. Stream 1,200,000
   from day 0 to day 360, save, and stop it on day 120, which returns 800,000. Restore that save with the
   true total, 0. Nothing warns, and on day 360 Ann claims 1,200,000, so 2,000,000 has gone out. The caller
   has to make the stop again. The crash test (tests/crashes.tests) has no streams or stops in it.
2. **A stop that's reported late can't be given its true date.** If that pool has been advanced to day 150,
   a stop dated day 120 is refused, and one dated day 150 returns 700,000. The holders keep the other
   100,000, even if nobody has claimed it yet.
3. **The fractions that stops release add up, and go to whoever holds a stake then.** Start 1,000 streams
   of 1, from day 0 to day 360. On day 1, Bob replaces Ann as the only holder, and all of them are stopped.
   The stops return 0 in all, though under 3 units had been released. Ann can claim 2, and Bob, who has held
   his stake for no time, 997. It's under a unit for each stop, so it only matters if units are large.
4. **Stopping every stream takes quadratic time.** It took 2 s for 10,000 streams, and 32 s for 40,000.
5. **An edited save can make a later report panic.** Set `stake_changes` to 2^63 - 1 in the save that's kept
   as a test, and mend its frame. It's restored, and its first stop panics. Accidental damage can't do this.
