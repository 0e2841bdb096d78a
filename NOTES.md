# Notes

## Open questions about the spec
None.

## Rules that must always hold
1. The map totals exactly one, and so do the standings of the accounts.
2. The odds are the exact ones that Bayes' rule gives for the dives as entered. Nothing is rounded on the way.
3. The same dives give the same odds and the same two reports, in whatever order they or their parts are entered.
4. An empty dive rules out a square only if that dive's chance there was certain.
5. A closed square keeps its probability, and is never assigned a dive, even if it's promised.
6. The plan uses no more dives than are left, and no other allocation of them that keeps our promises (rule 9) is likelier to find the wreck.
7. A dive that's entered is saved whole or not at all, and never costs us what was already in the file.
8. The two reports agree exactly. For every square and account, odds now × (1 − "In all" searched) = odds at first × (1 − its own searched chance).
9. The plan has a dive in each open square that's still promised, whatever its chance. If too few dives are left for that, each of them goes to a different one of those squares.
10. A promise changes no odds, of a square or of an account, and nothing that `searched` prints.
11. Every square that's still promised either has a dive in the plan or is under "Promised but not planned", and never both.

## Other rules that a user would notice
- Closing a square changes no odds. Its odds still rise after an empty dive elsewhere, as any square's do.
- An empty dive may be entered for a closed square, since the square may have been closed after the dive. Each closed square of each new dive gets a warning, even with `@0`.
- Dives that would rule out every square are refused, and nothing is saved. An account or a certain chance has to be corrected first.
- A dive is left unassigned when no promise needs it, and it would have no chance in any open square.
- A promise that the plan can't keep never gets a search or a dive refused, so a dive that was really made can still be entered.
- Any part of an empty dive keeps a promise unless it was entered with a chance of zero, however that's written. So a plain part keeps one even where the detection is zero.
- Dives are independent, even in the same square, and none reports a wreck that isn't there.
- There's no limit on dives. So after a slip such as `dives 1000000000`, `show` and `empty` run until they're stopped. An `empty` that's stopped then has saved nothing, but until then others wait for the file.
- `empty` saves each dive as "Empty dives:" writes it, so `b2+a1@30%` is saved as `A1@3/10+B2`.
- `.` is zero only in a row, so `B2@.` is refused.
- A line of the file ends at LF, CR LF, CR or any other of Unicode's line breaks, in any mix.
- More empty dives than the `dives` line allows are refused, until that line is raised.
- If one of the dives in an `empty` command is refused, none of them is saved.
- Where squares are equally good for a dive, the first in reading order gets it.
- "Dive next" names the square in the plan where a single dive is likeliest to succeed, even if that chance is zero. "No dive in an open square could find the wreck." is printed only when the plan has no dives.
- Accounts are listed likeliest first, and those that tie keep the order of the file.
- An account may have a weight of zero, as long as one doesn't. Each has to give some square a chance.
- `0%` counts as a percentage, so `1` is refused beside it. A weight is never compared with the numbers in the rows. If several numbers lack a `%`, the first in the file is named, whether it's a weight or in a row.
- Two accounts can't have the same name, even in different case. Greek accents are ignored in this, since capitals drop them.
- The three digits that can't be a name's first word may be in any script. A word with more in it, such as `480BC`, is fine.
- An account's name can't begin with `%` or `/`, or with a word that's a fraction, a decimal or a percentage. So `account 30 % Log` and `account 1 1/2 Log` are refused, and not read with the wrong weight.
- Percentages are rounded to a tenth, with halves going up. One that would round to 0 or 100 is shown as `<0.1%` or `>99.9%`.
