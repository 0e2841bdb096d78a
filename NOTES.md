# Notes

## Rules that must always hold
1. The map totals exactly one, and so do the standings of the accounts.
2. The odds are the exact ones that Bayes' rule gives for the dives as entered. Nothing is rounded on the way. Dives are independent, even in the same square, and none reports a wreck that isn't there.
3. The same dives give the same odds and the same two reports, in whatever order they or their parts are entered.
4. An empty dive rules out a square only if that dive's chance there was certain.
5. Closing a square changes no odds, so its own still rise after an empty dive elsewhere. It's never assigned a dive, even if it's promised.
6. The plan uses no more dives than are left, and no other allocation of them that keeps our promises (rule 9) is likelier to find the wreck.
7. An `empty` command saves all of its dives or none, and never costs us what was already in the file. If one of them is refused, the file is left as it was.
8. The two reports agree exactly. For every square and account, odds now × (1 − "In all" searched) = odds at first × (1 − its own searched chance).
9. The plan has a dive in each open square that's still promised, whatever its chance. If too few dives are left for that, each of them goes to a different one of those squares. Every square that's still promised either has a dive or is under "Promised but not planned", and never both.
10. A promise changes no odds, of a square or of an account, and nothing that `searched` prints.

## Other rules that a user would notice
### Dives
- An empty dive may be entered for a closed square, since the square may have been closed after the dive. Each closed square of each new dive gets a warning, even with `@0`.
- More empty dives than the `dives` line allows are refused, until that line is raised.
- A promise that the plan can't keep never gets a search or a dive refused, so a dive that was really made can still be entered.
- A chance of zero keeps no promise, however it's written. But a part without `@` keeps one even where the detection is zero.
- `empty` saves each dive as "Empty dives:" writes it, so `b2+a1@30%` is saved as `A1@3/10+B2`.
- After a slip such as `dives 1000000000`, `show` and `empty` run until they're stopped. An `empty` that's stopped then has saved nothing, but until then others wait for the file.

### The search file
- A line ends at LF, CR LF, CR or any other of Unicode's line breaks, in any mix.
- `.` is zero only in a row, so `B2@.` is refused.
- An account may have a weight of zero, as long as one doesn't. Each has to give some square a chance.
- `0%` counts as a percentage, so `1` is refused beside it. A weight is never compared with the numbers in the rows. If several numbers lack a `%`, the first in the file is named, whether it's a weight or in a row.
- Two accounts can't have the same name, even in different case. Greek accents are ignored in this, since capitals drop them.
- An account's name can't begin with what may be the rest of its weight: `%`, `/`, or a word that's a fraction, a decimal, a percentage or three digits in any script. So `account 30 % Log` and `account 1 1/2 Log` are refused, but a name may begin with `480BC`.
