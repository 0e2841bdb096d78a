# Where to Dive Next

`dive` is a command for an expedition that's searching a bay for a wreck, and has only a few dives left. You give it the competing accounts of where the ship sank, and the chance that one dive would spot the wreck in each square of the seabed. After each fruitless dive it updates the odds as exact fractions, and allocates the remaining dives so that they're most likely to find the wreck.

## Running it
Build the command with `stet release -o out/dive`. A search is kept in one text file, which the next section explains. These commands try it on a copy of the example:

    cp examples/bay.txt bay.txt
    out/dive show bay.txt           # print the odds and the plan
    out/dive empty bay.txt B1 A1    # save two fruitless dives, and print them again

The last command prints:

    Empty dives: A1, B1
    Dives left: 6 of 8

    Where the wreck lies (* dive here, [ ] closed)
        A       B       C        D
    1  0%   *6.8%   *8.5%     4.5%
    2  0%  *21.5%  *18.1%  [13.6%]
    3  0%    4.5%   13.6%     9.0%

    The same odds as exact fractions
       A       B       C       D
    1  0    4/59    5/59   8/177
    2  0  38/177  32/177    8/59
    3  0   8/177    8/59  16/177

    Account                   At first    Now  Exactly
    The harbor master's log      33.3%  45.2%  80/177
    The sponge diver's story     50.0%  32.2%  19/59
    Amphorae in a trawl net      16.7%  22.6%  40/177

    Plan    Dives  Success  Exactly
    B1          1     5.4%  16/295
    C1          1     6.8%  4/59
    B2          2    16.1%  19/118
    C2          2    13.6%  8/59
    In all      6    41.9%  247/590

    Dive next at B2.

A square's "Success" is the chance that its planned dives find the wreck. Percentages are rounded to a tenth, so only the fractions are sure to total one. But 0% and 100% are always exact, and a chance that would round to one of them is shown as `<0.1%` or `>99.9%`.

`searched` shows how thoroughly you've looked:

    out/dive empty bay.txt B2@30%+C2    # one swim over two squares, with murky water in B2
    out/dive searched bay.txt

That prints:

    Empty dives: A1, B1, B2@3/10+C2
    Dives left: 5 of 8

    How well each square has been searched ([ ] closed)
          A      B      C     D
    1  100%  80.0%     0%    0%
    2    0%  30.0%  50.0%  [0%]
    3    0%     0%     0%    0%

    Account                   Searched  Exactly
    The sponge diver's story     60.0%  3/5
    The harbor master's log      18.0%  9/50
    Amphorae in a trawl net      10.0%  1/10
    In all                       37.7%  113/300

Each number is the chance that the dives so far would have found the wreck: if it lay in that square, if that account were true, or, for "In all", by the odds before any dive.

The exit code is 1 for a mistake in the search, 2 for a wrong command line or a file that can't be read or saved, and 3 if the report couldn't be written.

## The search file
You write the search in any editor, and save it as UTF-8 text:

    dives 6              # in all: each empty dive uses one up

    detection            # the chance that one dive would spot the wreck, for each square
      100%  3/4  0.5     # A1, B1 and C1
       80%  1/2  0.25    # A2, B2 and C2

    account 3 The sponge diver
      1  4  .
      .  2  .

    account 1 The harbor log
      .  .  1
      .  1  1

    closed C2            # keeps its probability, but gets no dives
    promised C1 A2       # each gets a dive in the plan, whatever its odds
    empty B1 B1          # two fruitless dives

- The rows under `detection` give the bay its size. Squares are named as in a spreadsheet, in Latin letters.
- `account` takes a weight and a name, and its rows say where the wreck is if that account is true. Weights are relative, and so are the numbers in one account's rows.
- A number is written as `3`, `3/4`, `0.75` or `75%`. In a row, `.` is zero.
- `#` begins a comment, except on an `account` line.
- `dive empty` adds an `empty` line. To take back a dive, close or reopen a square, make or drop a promise, or change an account, edit the file.
- Dives that would rule out every square are refused as a contradiction. An account or a certain chance has to be corrected first.

**Editing a detection also changes the plain dives already made in that square.** So if you raise it to 100%, as you might when better equipment arrives, those dives count as certain and the square is ruled out. To avoid that, first rewrite them with their old chance. If A1's detection was 1/2, change `empty A1` to `empty A1@1/2`.

Some slips would turn the plan around, so every command refuses them:
- **A `%` is forgotten.** If one weight has a `%`, any weight of 1 or more needs one too. The same goes for the numbers of one account, across all its rows. So `60%` is refused beside `40`, but not beside `1/2`, `0.25` or `0`. This doesn't apply to detection or dives.
- **A spreadsheet has blank cells.** Under one `detection` or `account` line, each number (or `.`) needs as many tabs before it on its line as the one above it has. Spaces, and anything after a row's last number, don't count. Write `.` in a blank cell, or line rows up with spaces.
- **A space separates the thousands,** as in `account 1 000 Log`. A name's first word can't be exactly three digits. So `account 2 480 BC wreck` has to be renamed, but `account 2 1907 survey` is fine.

The file can't show every slip:
- A forgotten `%` on a number under 1 isn't noticed, so `0.5` for `0.5%` is read as a half.
- A wholly blank column or row is left out, so the squares after it move left or up.
- `1.000` means one, and not a thousand.
- `account 1907 survey`, with its weight left out, has a weight of 1907.

## Writing a dive
In the `empty` command and on an `empty` line, a dive is one word, and uses up one dive. It has one or more parts, joined by `+`. A part is a square, which may be followed by `@` and the chance that this dive would have spotted the wreck there.

    B2                  a standard dive
    B2@30%              one whose chance was 30%, whatever B2's detection is
    B2@0                one that was abandoned
    b1@1/4+B2+C1@0.1    one that crossed three squares

A part without `@` follows the detection rows, even if you edit them later. A dive can't name a square twice. Planned dives are always standard ones, and `closed` and `promised` take only plain squares.

## Promising a square
If you've promised to look at some squares, add a line such as `promised C1 A2` to the file. Until those promises are kept, `show` and `empty` list them under "Dives left":

    Empty dives: B1 (2 times)
    Dives left: 4 of 6
    Still promised: C1, A2

The plan gives each of them a dive, even one with no chance, and puts the other dives where the whole plan is likeliest to succeed. "Dive next" is the best single dive in that plan, even if its chance is zero. Any empty dive with a part in the square keeps its promise, unless that part was entered with a chance of zero, as in `C1@0`.

A promised square that's closed gets no dive. If too few dives are left for all the promises, each goes to a different promised square, the best first. Either way, a square that's left out is still listed, and the next line says why it has no dive:

    Still promised: A1, B1, C1
    Promised but not planned: A1 (closed), C1 (too few dives)

That line is in reading order, and is left out when every promise has a dive. A closed square always says "closed", even when no dives are left.

## How large a search can be
There's no limit on size. A bay of 10,000 squares with 1,000 dives left takes about 0.2 s if its detection is in percentages. With hundreds of different denominators it takes 15 s and 1.7 GB, or 0.4 s with 8 dives left. Exact fractions grow with each dive, and long decimals slow a large plan. In a bay of 12 squares, planning 100,000 dives took 6 s with whole percentages, but 69 s with 15-digit decimals. Millions of dives are impractical.

## What's proved
The compiler proves that these rules hold for any search, once its file has been read and before its report is printed. The theorems about a whole search are in src/search_rules.stet.

### The odds
- The odds of the squares total exactly one, and so do the standings of the accounts.
- Both are exactly what Bayes' rule gives for the weights, the accounts, the detection and the empty dives, with each part's own chance where it has one.
- They don't depend on the order of the dives, or on which squares are closed or promised.
- A square has no chance just when no account with any weight gives it one, or it had an empty dive whose chance there was certain.
- A search is refused as a contradiction if that's so of every square, and never otherwise.

### How well the bay is searched
- A square's searched chance is one minus the chance that every dive there would have missed. An account's follows from those by its own odds, and "In all" by the odds before any dive.
- They agree with the odds. For every square and account, odds now × (1 − "In all") = odds at first × (1 − its own searched chance).
- They don't depend on the order of the dives, or on which squares are closed or promised.
- `searched` refuses a search as a contradiction just when `show` does.

### The plan
- It has no dive in a closed square, and no more dives than are left.
- A promised square stays promised until an empty dive has a part there. A part that was entered with a chance of zero, as in `C1@0`, doesn't count.
- The plan has a dive in each open square that's still promised, if enough dives are left. If not, each dive that's left goes to a different one of those squares.
- No other plan that follows those rules is likelier to find the wreck, and the plan's chance is worked out exactly.
- Every square that's still promised either has a dive in the plan or is in the list for "Promised but not planned", and never both. That list has no other squares, and is in reading order.
- Its reason is "closed" just when the square is closed. It's "too few dives" only if no plan could give a dive to every open square that's still promised.
- Each planned dive has some chance of finding the wreck, unless it's there to keep a promise. A dive is left spare only if it would add no chance in any open square.
- A tie goes to the first square in reading order, unless that would keep fewer promises.
- "Dive next" is the square in the plan where a single dive is likeliest to succeed, or the first of those that tie. If no open square is still promised, it's also the best of all the open squares.
- There's a "Dive next" just when the plan has a dive. The plan has one whenever a dive is left that could find the wreck, or keep a promise, in an open square.

Updating the odds, allocating the dives, working out their chances and choosing the next one all come to an end and don't crash, apart from the limits in the last section.

### The report of `show` and `empty`
- It ends by naming the square that was chosen for "Dive next", or by saying why there's none.
- The accounts are ranked likeliest first, each once, with ties in the file's order. That the table follows this ranking is only tested.
- A chance is written as 0% or 100% just when that's exact. Any other is rounded to the nearest tenth of a percent, with halves going up.

### The file
- Only `empty` changes it, and it saves once at most. What it saves begins with all that it read from the file.
- The new text that `empty` prepares can be read as a search, and the report that it prepares is the one for that search. That it then saves just that text, and prints that report, is only tested.

## What's only tested
- **Reading the file** is only tested, including its numbers, its dives, its promises and the names of squares. The proofs start from the search that was read, so it's only tested that a wrong dive or promise is refused, and that the order of a dive's parts doesn't matter. The refusal of the three slips is tested on generated numbers and on every way to leave cells blank in a small sheet.
- **The rest of the two reports** is only tested. That covers the order and counts in "Empty dives", the "Still promised" line, how the list for "Promised but not planned" is written, which number is printed where, how its digits (or `<0.1%` and `>99.9%`) are written, how a square's name is spelled (even after "Dive next"), the marks on the map, and that fractions are in lowest terms. Whole reports are compared, character for character, with a slow model that tries every allocation. The generated searches have bays of many shapes, every way to write a number, dives of several parts, promises, ties and contradictions. One of 10,400 squares is compared with Python's fractions.
- **What's saved** is tested on generated files, with different layouts and line endings. The tests check that the saved file is the same search with just the new dives, and that a refusal leaves the file as it was.
- **Saving all of a command's dives or none** is tested under simulated kills, power cuts and disk failures, and with commands that run at the same time.

## Where the proofs stop
- Each division that should be exact is checked as it runs, and would stop the program if it weren't. So is the rule that a search's rows and squares fit its bay.
- It's only tested that reading a file, working out the searched chances and printing a report don't crash. What's proved of them holds for runs that finish.
- Nothing limits time, memory or the stack, so a search with millions of dives may not finish in practice.
