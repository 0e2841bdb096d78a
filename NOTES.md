# Notes

## Open questions about the spec
- **Does a closed square's probability stay frozen?** We read "keep their probability" as "closing a square changes no odds". Its odds still rise after an empty dive elsewhere, as any square's do.
- **Can an empty dive be entered for a closed square?** We say yes, with a warning, since the square may have been closed after the dive. It's only never *assigned* a dive.
- **What if the empty dives rule out every square?** No map could then total one, so the dive is refused and nothing is saved. An account or a certain detection has to be corrected first.
- **Must every remaining dive be allocated?** We leave a dive unassigned when it would have no chance in any open square.
- **Are repeated dives independent?** We assume so: each dive in a square has the same chance, and no dive reports a wreck that isn't there.
- **Can an account's name begin with a whole number?** We say yes, for `account 2 1907 survey`. So `account 1 000 Log` has a weight of 1. The alternative is to refuse both.
- **Should there be a limit on dives?** We set none, since the spec gives none. So after a slip such as `dives 1000000000`, a command runs until it's stopped. An `empty` that's stopped then has saved nothing, but until then others wait for the file. The alternative is to refuse more than, say, 1,000.

## Rules that must always hold
1. The map totals exactly one, and so do the standings of the accounts.
2. The odds are the exact ones that Bayes' rule gives. Nothing is rounded on the way.
3. The same dives give the same odds, in whatever order they're entered.
4. An empty dive rules out a square only if detection there was certain.
5. A closed square keeps its probability, and is never assigned a dive.
6. The plan uses no more dives than are left, and no other allocation of them is likelier to find the wreck.
7. A dive that's entered is saved whole or not at all, and never costs us what was already in the file.

## Other rules that a user would notice
- A line of the file ends at LF, CR LF, CR or any other of Unicode's line breaks, in any mix.
- More empty dives than the `dives` line allows are refused, until that line is raised.
- If one of the dives in an `empty` command is refused, none of them is saved.
- Where squares are equally good for a dive, the first in reading order gets it.
- "Dive next" names the open square where a single dive is likeliest to succeed.
- Accounts are listed likeliest first, and those that tie keep the order of the file.
- An account may have a weight of zero, as long as one doesn't. Each has to give some square a chance.
- Two accounts can't have the same name, even in different case. Greek accents are ignored in this, since capitals drop them.
- An account's name can't begin with `%` or `/`, or with a word that's a fraction, a decimal or a percentage. So `account 30 % Log` and `account 1 1/2 Log` are refused, and not read with the wrong weight.
- Percentages are rounded to a tenth, with halves going up. One that would round to 0 or 100 is shown as `<0.1%` or `>99.9%`.
