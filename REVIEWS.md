# Reviews

## 2027-01-07, of ace50fe (promised squares)
**No bug was found.**

### What was tried
All of it was on the built program.
- 6,000 random searches of up to six squares, against a new model in Python's fractions that tries every allocation. Both reports agreed from "Dives left" on, ignoring spacing. The searches had ties, zero and certain chances, closed squares and dives of two parts. In 2,294 the plan owed dives to promises, in 749 more it had too few for them, and 144 were contradictions, which left the file as it was.
- Odd text: wrong promises and dives, Greek letters for squares, huge row numbers, a byte-order mark, three kinds of line end, control characters, a search pasted in twice, and a report piped back in.
- Files: one cut short at each byte, one reached through a link or a pipe, and one edited, replaced or removed while `empty` ran. Also a kill during `empty`, output to a full disk, and 40 commands at once for 30 dives, of which just 30 were saved.
- Size: bays of 10,000 squares with every square promised, with very long decimals, or with 200 swims of 100 squares each, and a small bay with 100,000 dives left. The slowest took 6 s, and the largest 0.9 GB.

### For the owner to decide
None of these is a bug, but each could hurt. The first two are the open questions in NOTES.md. They start from this file:

    dives 3
    detection
      1/2  1/2  1/2
    account 1 Log
      8  1  1

1. **Should there be a warning when too few dives are left for the promises?** Add `promised B1 C1`, and run `dive empty FILE A1 A1`. The report says "Still promised: B1, C1", and plans B1 alone. Nothing says that the promise to C1 can no longer be kept, though the ticket gives every such square a dive.
2. **Should a promise to a closed square be refused, or warned about?** Add `promised C1` and `closed C1`. C1 is listed as still promised, but all three dives go to A1. So following the plan leaves none for C1 if it reopens.
3. **Should a weight with a space for its thousands be refused?** `account 1 000 Log` is read as a weight of 1 and the name "000 Log", as NOTES.md says. Beside `account 500 Diver` it stands at 0.2% and not 66.7%, and in a bay of two squares every dive went to the diver's. There's no warning.
4. **Should a comment be allowed after an account's name?** `#` is part of the name there, as README.md says. So a second copy of the account above, headed `account 1 Log # again`, isn't refused as a repeat, and its weight counts twice.
5. **Should a huge `dives` line be refused?** With `dives 1000000000`, `empty` ran without a word until it was stopped after 15 s, as NOTES.md says. A second `empty` had to wait for that, even after the line was corrected.
6. **Should there be a warning when the last line has no line end?** If a copy of the file is cut short, `empty A2@1/10` can become `empty A2@1`, which is read as a certain dive. `dive` itself saves the whole file or nothing.
7. **Do hard links matter?** `empty` replaces the file, so a hard link to it keeps the old dives, without a warning. A symbolic link works.
