# Reviews

## 2027-01-07, after streams could be stopped
**No bug was found.** All of this was tried from programs that import the package.

- 4,000 random histories of 80 steps, against a new model in exact fractions. They had every report, claims,
  copies and restarts, tied times, alike streams, stops that were off by a unit or a microsecond, and the
  largest amounts and times. Every answer, refusal and read agreed.
- Saving, restoring and then stopping a stream, with ten kinds of holder, including optionals, tuples, bytes,
  records, and texts that are empty, have a NUL or take 20 MB. A program that does this with its own kind
  of holder passes `stet release`.
- Saves that were cut, doubled, changed or older than a claim were refused. Five ways to copy a pool or get
  at its fields didn't compile.
- 100,000 streams, each stopped at once, took 64 ms with 10 holders and 73 ms with 5 million. That pool was
  saved and restored in 4 s. A million identical streams were started, restored and ended in under a second.

### For the owner to decide
These follow the ticket or are in the notes, but could hurt a user. The worst is first.

1. **A save from before a stop pays out what the stop returned.** Ann has the only stake. Stream 1,200,000
   from day 0 to day 360, save, and stop it on day 120, which returns 800,000. Restore that save with the
   true total, 0. Nothing warns, and on day 360 Ann claims 1,200,000, so 2,000,000 has gone out. The caller
   has to make the stop again. The crash test (tests/crashes.tests) has no streams or stops in it.
2. **A stop that's reported late can't be given its true date.** If that pool has been advanced to day 150,
   a stop dated day 120 is refused, and one dated day 150 returns 700,000. The holders keep the other
   100,000, even if nobody has claimed it yet.
3. **The fractions that stops release add up, and go to whoever holds a stake then.** Start 1,000 streams
   of 1, from day 0 to day 360. On day 1, Bob replaces Ann as the only holder, and all of them are stopped.
   The stops return 0 in all, though under 3 units had been released. Ann can claim 2, and Bob, who has held
   his stake for no time, 997. It's under a unit for each stop, so it only matters if units are large.
4. **Stopping every stream takes quadratic time.** It took 2 s for 10,000 streams, and 32 s for 40,000.
5. **An edited save can make a later report panic.** Set `stake_changes` to 2^63 - 1 in the save that's kept
   as a test, and mend its frame. It's restored, and its first stop panics. Accidental damage can't do this.

## 2027-01-07, a second look at the same code
**No bug was found.** This looked where the review above didn't, again from programs that import the package.

- Other versions: 600 random pools were saved by the package as it was before stops (257d354), carried on
  with stops by today's, and handed back. Every answer and read agreed with a model in exact fractions.
- Other targets: those histories gave the same answers and the same saves as JavaScript, and 100 of them
  were run as Wasm, with the same result.
- SAVE-FORMAT.md: a reader and a writer made from that page alone reproduced 600 saves byte for byte. All
  were within README.md's bound on size.
- 200,000 edited saves with sound frames, and some with lists nested 2 million deep or counts of 2^62.
  None panicked. The 100,349 that were accepted added up, ran to their end, and were saved and restored again.
- A holder's type that changes between releases, by an `upgrade`, a new stand-in, or cases that are added,
  moved or renamed, and also inside a tuple, list, optional or variant. Either the old save was read
  rightly, or the program didn't compile. An `upgrade` needs `is_saved = true` on the holder's line, which
  README.md doesn't mention.
- 300,000 holders of each of 13 sorts, most of them patterned to upset a hash. Filling the pool, claiming,
  saving and restoring took 1.5 s at most.
- 16 tasks that shared one pool through a port, and README.md's first example. A pool can't be copied by
  way of `Frozen`, and can't be kept in `shared_state`.

### For the owner to decide
These follow README.md or the notes, but could hurt a user. The worst is first, and the five above still stand.

1. **After a crash, a report can be counted twice.** README.md says to make the reports since the save
   again, but not how to know which those are, and a save has no count of its reports. Ann has the only
   stake. Pay 1,000 on day 5, save, and crash before that report is cleared from your log. Restore with the
   true total, 0, and make it again. Nothing warns, and Ann claims 2,000. A stop does the same if two streams
   are alike: it returns its units again, and ends the other stream. The crash test (tests/crashes.tests)
   saves and clears its log in one step, which README.md doesn't ask of a caller.
2. **One mistyped date can't be undone.** Ann has the only stake, and 1,200,000 streams from day 0 to day
   360. Pay 5, dated day 3,650. Ann can claim 1,200,005 at once, and Bob's joining on day 2 and a stop on day
   120 are both refused. The only way back is an earlier save or copy.
3. **One holder who can't be written stops every later save.** Use an e-mail type whose stand-in is read back
   in lower case, and set a stake for `Bob@coop`. That's accepted, and `save` then fails with
   `UnwritableHolder`. It still fails with that stake at 0, since a holder can't be removed.
4. **Nothing records that what's set aside has been spent.** With 100 set aside, give it to the holders by
   `pay(100)`. The totals still show 100 set aside, so a job that does this each month pays it each month.
5. **A save is trusted by whoever restores it.** Ann has 9 and Bob 1, and 1,000 is paid. Restore that save
   twice with a total of 0, and Ann claims 900 from each pool. Swap the two names in it and mend its frame,
   and it's accepted, with 900 for Bob.
6. **The limit on a pool's life is low if units are tiny.** With 18 decimal places, a pool that has taken
   9 whole coins refuses a tenth, even after all 9 have been claimed.
