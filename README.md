# Where to Dive Next

`dive` keeps exact odds for a wreck's location across seabed squares, updates them after empty dives, and allocates the remaining dives so that they're most likely to find it.

## Running it
Build it with `stet release -o out/dive`, and then:

    cp examples/bay.txt bay.txt
    out/dive show bay.txt           # print the odds and the plan
    out/dive empty bay.txt B1 A1    # save two fruitless dives, and print them again

The last command prints:

    Empty dives: A1, B1
    Dives left: 6 of 8

    Where the wreck lies (* dive here, [ ] closed)
        A       B       C        D
    1  0%   *6.8%   *8.5%     4.5%
    2  0%  *21.5%  *18.1%  [13.6%]
    3  0%    4.5%   13.6%     9.0%

    The same odds as exact fractions
       A       B       C       D
    1  0    4/59    5/59   8/177
    2  0  38/177  32/177    8/59
    3  0   8/177    8/59  16/177

    Account                   At first    Now  Exactly
    The harbor master's log      33.3%  45.2%  80/177
    The sponge diver's story     50.0%  32.2%  19/59
    Amphorae in a trawl net      16.7%  22.6%  40/177

    Plan    Dives  Success  Exactly
    B1          1     5.4%  16/295
    C1          1     6.8%  4/59
    B2          2    16.1%  19/118
    C2          2    13.6%  8/59
    In all      6    41.9%  247/590

    Dive next at B2.

A square's "Success" is the chance that its planned dives find the wreck. Percentages are rounded, but 0% and 100% are always exact.

## The search file
A search is one text file, in UTF-8, that you write in any editor:

    dives 6              # in all: each empty dive uses one up

    detection            # the chance that one dive would spot the wreck, for each square
      100%  3/4  0.5     # A1, B1 and C1
       80%  1/2  0.25    # A2, B2 and C2

    account 3 The sponge diver
      1  4  .
      .  2  .

    account 1 The harbor log
      .  .  1
      .  1  1

    closed C2            # keeps its probability, but gets no dives
    empty B1 B1          # two fruitless dives

- The rows under `detection` give the bay its size. Squares are named as in a spreadsheet, in Latin letters.
- `account` takes a weight and a name, and its rows say where the wreck is if that account is true. Weights are relative, and so are the numbers in one account's rows.
- A number is written as `3`, `3/4`, `0.75` or `75%`. In a row, `.` is zero.
- `#` begins a comment, except on an `account` line.
- `dive empty` adds an `empty` line. To take back a dive, close or reopen a square, or change an account, edit the file.

The exit code is 1 for a mistake in the search, 2 for a wrong command line or a file that can't be read or saved, and 3 if the report couldn't be written.

There's no limit on size. A bay of 10,000 squares with 1,000 dives left takes about 0.2 s. Exact fractions grow with each dive, so planning 100,000 dives takes seconds even in a small bay, and millions are impractical.

## What's proved
For any search, once its file has been read and before its report is printed:
- The odds of the squares total exactly one, and so do the standings of the accounts.
- Both are exactly what Bayes' rule gives for the weights, the accounts, the detection and the empty dives.
- They depend only on how many empty dives each square has had, and not on their order, or on which squares are closed.
- A square that had a chance loses it only after a dive there whose detection was certain. Dives are called a contradiction only if they leave no square a chance.
- The plan has no dive in a closed square, and no more dives than are left. No other such plan is likelier to find the wreck, and its chance is worked out exactly.

Also, `show` changes no file, and the text that `empty` builds to save begins with all of the old text.

## What's only tested or checked
- Reading the file, printing the report, and the choice of "Dive next" are tested. Whole reports are compared with a slow model that tries every allocation, and one of 10,400 squares with Python's fractions.
- That `empty` saves all of its dives or none is tested under simulated kills, power cuts and disk failures, and with commands that run at the same time.
- The proofs cover runs that finish. Each division that should be exact is checked as it runs, and would stop the program if it weren't. That printed fractions are in lowest terms is tested.
