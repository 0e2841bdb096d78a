# Reviews
Each review describes the program as it was then. The owner has since had questions 1, 2, 3, 8 and 11 fixed, and chosen to keep the behavior in the others.

## 2027-01-07, of ace50fe (promised squares)
**No bug was found.**

### What was tried
All of it was on the built program.
- 6,000 random searches of up to six squares, against a new model in Python's fractions that tries every allocation. Both reports agreed from "Dives left" on, ignoring spacing. The searches had ties, zero and certain chances, closed squares and dives of two parts. In 2,294 the plan owed dives to promises, in 749 more it had too few for them, and 144 were contradictions, which left the file as it was.
- Odd text: wrong promises and dives, Greek letters for squares, huge row numbers, a byte-order mark, three kinds of line end, control characters, a search pasted in twice, and a report piped back in.
- Files: one cut short at each byte, one reached through a link or a pipe, and one edited, replaced or removed while `empty` ran. Also a kill during `empty`, output to a full disk, and 40 commands at once for 30 dives, of which just 30 were saved.
- Size: bays of 10,000 squares with every square promised, with very long decimals, or with 200 swims of 100 squares each, and a small bay with 100,000 dives left. The slowest took 6 s, and the largest 0.9 GB.

### For the owner to decide
None of these is a bug, but each could hurt. The first two are the open questions in NOTES.md. They start from this file:

    dives 3
    detection
      1/2  1/2  1/2
    account 1 Log
      8  1  1

1. **Should there be a warning when too few dives are left for the promises?** Add `promised B1 C1`, and run `dive empty FILE A1 A1`. The report says "Still promised: B1, C1", and plans B1 alone. Nothing says that the promise to C1 can no longer be kept, though the ticket gives every such square a dive.
2. **Should a promise to a closed square be refused, or warned about?** Add `promised C1` and `closed C1`. C1 is listed as still promised, but all three dives go to A1. So following the plan leaves none for C1 if it reopens.
3. **Should a weight with a space for its thousands be refused?** `account 1 000 Log` is read as a weight of 1 and the name "000 Log", as NOTES.md says. Beside `account 500 Diver` it stands at 0.2% and not 66.7%, and in a bay of two squares every dive went to the diver's. There's no warning.
4. **Should a comment be allowed after an account's name?** `#` is part of the name there, as README.md says. So a second copy of the account above, headed `account 1 Log # again`, isn't refused as a repeat, and its weight counts twice.
5. **Should a huge `dives` line be refused?** With `dives 1000000000`, `empty` ran without a word until it was stopped after 15 s, as NOTES.md says. A second `empty` had to wait for that, even after the line was corrected.
6. **Should there be a warning when the last line has no line end?** If a copy of the file is cut short, `empty A2@1/10` can become `empty A2@1`, which is read as a certain dive. `dive` itself saves the whole file or nothing.
7. **Do hard links matter?** `empty` replaces the file, so a hard link to it keeps the old dives, without a warning. A symbolic link works.

## 2027-01-07, of 2669f09 (a second look at the same code)
**No bug was found.**

### What was tried
All of it was on the built program, where the review above hadn't looked.
- 500 random expeditions of ten `empty` commands each, against a new model in Python's fractions. Between dives, the detection, the closed and promised squares and the order of the file were edited. Bays had up to 703 columns, so names ran to AAA. The warnings and the whole of both reports agreed, with "Empty dives" and ignoring spacing, and `show` printed what `empty` had. The 1,320 refusals left the file as it was.
- Slips in the file: weights that were left out or written in other ways, Greek and look-alike names, rows from a spreadsheet, a commented-out `account` line, a merge conflict, UTF-16 and Windows-1253.
- Slips on the command line: spaces around `+` and `@`, decimal commas, ranges, a line break or a bad byte in a dive, and options after the dives.
- Saving: closed standard streams, a save that fails at a limit on file size, a report appended to the search, odd and 255-byte file names, broken and looping links, and the file's mode. Of 60 commands at once through three paths to one file, all were saved. Files shared between users weren't tried.
- Size: up to 10,000 accounts, 100,000 dives already made, and sweeps of 10,000 squares with a chance for each. All took under 8 s, apart from two that no expedition would have, both with 15-digit decimals: 3,000 accounts took 29 s, and 100,000 dives left took 86 s. The most memory was 4 GB, for 500 such accounts of 2,500 squares.

### For the owner to decide
None of these is a bug, but each changes the plan without a warning. All but the last start from this file, where the log stands at 60% and the next dive is at A1:

    dives 3
    detection
      1/2  1/2
    account 60% Log
      1  .
    account 40% Diver
      .  1

8. **Should there be a warning when only some weights have a `%`?** With `account 40 Diver`, the log falls to 1.5%, and every dive goes to B1. An account's rows have the same trap: `80% 10 10%` gives its second square 91.7%.
9. **Should a weight that dwarfs the others be questioned?** Leave out the weight of a "1907 survey", and `account 1907 survey` stands at 99.8% beside `account 3 Log`. Greek writes a thousand as `1.000`, but `account 1.000 Log` stands at 0.2% beside `account 500 Diver`, as in question 3.
10. **Should README.md warn that raising a detection can rule out a square?** After `empty A1`, A1 has 42.9%. Now change its detection to `100%`, as you might when better equipment arrives. The old dive then counts as certain, so A1 and the log fall to 0%, and A1 gets no more dives. That follows the rule for a part without `@`. The way to avoid it is to rewrite the old dive as `A1@1/2` first.
11. **Should blank cells from a spreadsheet be refused?** With → for a tab, take the rows `→8→1` and `1→1→`, and detection rows of 0.5 with the same blanks, as for a slanting coast. The bay is read as two columns, so the sheet's B1 becomes A1, and "Dive next at A1" names a blank cell of the sheet. This needs the same number of blanks in every row, or else the file is refused.
