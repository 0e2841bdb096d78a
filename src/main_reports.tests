// Whole reports, as the commands print them: first of searches without promises, and then with.
import server/scenarios
import ./main { harbor, output_of, with_file }

const three_squares = "detection\n  1/2  1/2  1/2\naccount 1 Log\n  8  1  1\n"

test "a murky dive, a long swim and an abandoned dive are entered" with scenarios {
  with_file("dives 6\n\n{harbor}", () => {
    expect output_of("empty bay b1@25%") == """
      Empty dives: B1@1/4
      Dives left: 5 of 6

      Where the wreck lies (* dive here, [ ] closed)
              A       B        C
      1  *20.7%  *31.0%     6.9%
      2      0%  *27.6%  [13.8%]

      The same odds as exact fractions
            A     B     C
      1  6/29  9/29  2/29
      2     0  8/29  4/29

      Account           At first    Now  Exactly
      The sponge diver     75.0%  72.4%  21/29
      The harbor log       25.0%  27.6%  8/29

      Plan    Dives  Success  Exactly
      A1          1    20.7%  6/29
      B1          2    29.1%  135/464
      B2          2    20.7%  6/29
      In all      5    70.5%  327/464

      Dive next at B1.

      """
    warning = "dive: C2 is closed, but its dive was saved\n"
    expect output_of("empty bay C2+B2+B1@1/3 A1@0", warning) == """
      Empty dives: A1@0, B1@1/4, B1@1/3+B2+C2
      Dives left: 3 of 6

      Where the wreck lies (* dive here, [ ] closed)
              A       B        C
      1  *28.6%  *28.6%     9.5%
      2      0%  *19.0%  [14.3%]

      The same odds as exact fractions
           A     B     C
      1  2/7   2/7  2/21
      2    0  4/21   1/7

      Account           At first    Now  Exactly
      The sponge diver     75.0%  71.4%  5/7
      The harbor log       25.0%  28.6%  2/7

      Plan    Dives  Success  Exactly
      A1          1    28.6%  2/7
      B1          1    21.4%  3/14
      B2          1     9.5%  2/21
      In all      3    59.5%  25/42

      Dive next at A1.

      """
    expect output_of("searched bay") == """
      Empty dives: A1@0, B1@1/4, B1@1/3+B2+C2
      Dives left: 3 of 6

      How well each square has been searched ([ ] closed)
          A      B        C
      1  0%  50.0%       0%
      2  0%  50.0%  [25.0%]

      Account           Searched  Exactly
      The harbor log       25.0%  1/4
      The sponge diver     37.5%  3/8
      In all               34.4%  11/32

      """
  })
}

test "a square is ruled out by its dive's chance, and not by its detection" with scenarios {
  with_file("dives 4\n\n{harbor}empty B1@100% A1@0.5\n", () => {
    expect output_of("show bay") == """
      Empty dives: A1@1/2, B1@1
      Dives left: 2 of 4

      Where the wreck lies (* dive here, [ ] closed)
              A       B        C
      1  *17.6%      0%    11.8%
      2      0%  *47.1%  [23.5%]

      The same odds as exact fractions
            A     B     C
      1  3/17     0  2/17
      2     0  8/17  4/17

      Account           At first    Now  Exactly
      The sponge diver     75.0%  52.9%  9/17
      The harbor log       25.0%  47.1%  8/17

      Plan    Dives  Success  Exactly
      A1          1    17.6%  3/17
      B2          1    23.5%  4/17
      In all      2    41.2%  7/17

      Dive next at B2.

      """
  })
}

test "where detection is certain, only a plain dive rules the square out" with scenarios {
  file = "dives 3\ndetection\n  100%  100%  1/2\naccount 1 Log\n  1  1  1\nempty A1 B1@1/2\n"
  with_file(file, () => {
    expect output_of("show bay") == """
      Empty dives: A1, B1@1/2
      Dives left: 1 of 3

      Where the wreck lies (* dive here, [ ] closed)
          A       B      C
      1  0%  *33.3%  66.7%

      The same odds as exact fractions
         A    B    C
      1  0  1/3  2/3

      Account  At first   Now  Exactly
      Log          100%  100%  1

      Plan    Dives  Success  Exactly
      B1          1    33.3%  1/3
      In all      1    33.3%  1/3

      Dive next at B1.

      """
  })
}

test "odds near 0 or 1 aren't rounded to them, and accounts that tie keep their order"
    with scenarios {
  accounts = "account 1 Log\r  1999  1\raccount 1 Diver\r  1  .\r"
  with_file("dives 2\rdetection\r  0  1/2\r{accounts}closed B1 # the ferry lane\r", () => {
    expect output_of("show bay") == """
      Empty dives: none yet
      Dives left: 2 of 2

      Where the wreck lies (* dive here, [ ] closed)
              A        B
      1  >99.9%  [<0.1%]

      The same odds as exact fractions
                 A       B
      1  3999/4000  1/4000

      Account  At first    Now  Exactly
      Log         50.0%  50.0%  1/2
      Diver       50.0%  50.0%  1/2

      No dive in an open square could find the wreck.

      """
  })
}

test "searched lists every account as entered, even one with no weight" with scenarios {
  tale = "account 0 A folk tale\n  1  .  .\n  1  .  .\n"
  dives = "empty B2 B1@75% b2+b1 B1@0.3\nempty B1 B1+B2 B1@6/8 A2+C1@1\n"
  with_file("dives 8\n\n{harbor}\n{tale}\n{dives}", () => {
    expect output_of("searched bay") == """
      Empty dives: B1, B1+B2 (2 times), B1@3/10, B1@3/4 (2 times), C1@1+A2, B2
      Dives left: 0 of 8

      How well each square has been searched ([ ] closed)
             A      B     C
      1     0%  99.9%  100%
      2  80.0%  87.5%  [0%]

      Account           Searched  Exactly
      The harbor log       46.9%  15/32
      The sponge diver     71.8%  14713/20480
      A folk tale          40.0%  2/5
      In all               65.6%  53739/81920

      """
  })
}

test "a file that comes close to all three slips is read as before" with scenarios {
  chances = "detection\n\t1\t50%\t# the shore\n\t 1/2\t0.5\n"
  survey = "account 75% 1907 survey\n2\t1\t\n.\t1\n"
  with_file("dives 2\n{chances}{survey}account 1/4 Diver\n  0    50%\n  1/4  0.25\n", () => {
    expect output_of("show bay") == """
      Empty dives: none yet
      Dives left: 2 of 2

      Where the wreck lies (* dive here, [ ] closed)
              A       B
      1  *37.5%  *31.3%
      2    6.3%   25.0%

      The same odds as exact fractions
            A     B
      1   3/8  5/16
      2  1/16   1/4

      Account      At first    Now  Exactly
      1907 survey     75.0%  75.0%  3/4
      Diver           25.0%  25.0%  1/4

      Plan    Dives  Success  Exactly
      A1          1    37.5%  3/8
      B1          1    15.6%  5/32
      In all      2    53.1%  17/32

      Dive next at A1.

      """
  })
}

test "a promise has a dive until it's kept, which an abandoned dive doesn't do" with scenarios {
  with_file("dives 5\n\n{harbor}promised c1 B1\npromised C1\n", () => {
    expect output_of("show bay") == """
      Empty dives: none yet
      Dives left: 5 of 5
      Still promised: B1, C1

      Where the wreck lies (* dive here, [ ] closed)
              A       B        C
      1  *18.8%  *37.5%    *6.3%
      2      0%  *25.0%  [12.5%]

      The same odds as exact fractions
            A    B     C
      1  3/16  3/8  1/16
      2     0  1/4   1/8

      Account           At first    Now  Exactly
      The sponge diver     75.0%  75.0%  3/4
      The harbor log       25.0%  25.0%  1/4

      Plan    Dives  Success  Exactly
      A1          1    18.8%  3/16
      B1          2    35.2%  45/128
      C1          1     3.1%  1/32
      B2          1    12.5%  1/8
      In all      5    69.5%  89/128

      Dive next at B1.

      """
    expect output_of("empty bay C1@0+B1") == """
      Empty dives: B1+C1@0
      Dives left: 4 of 5
      Still promised: C1

      Where the wreck lies (* dive here, [ ] closed)
              A       B        C
      1  *26.1%  *13.0%    *8.7%
      2      0%  *34.8%  [17.4%]

      The same odds as exact fractions
            A     B     C
      1  6/23  3/23  2/23
      2     0  8/23  4/23

      Account           At first    Now  Exactly
      The sponge diver     75.0%  65.2%  15/23
      The harbor log       25.0%  34.8%  8/23

      Plan    Dives  Success  Exactly
      A1          1    26.1%  6/23
      B1          1     9.8%  9/92
      C1          1     4.3%  1/23
      B2          1    17.4%  4/23
      In all      4    57.6%  53/92

      Dive next at A1.

      """
    expect output_of("searched bay") == """
      Empty dives: B1+C1@0
      Dives left: 4 of 5

      How well each square has been searched ([ ] closed)
          A      B     C
      1  0%  75.0%    0%
      2  0%     0%  [0%]

      Account           Searched  Exactly
      The harbor log          0%  0
      The sponge diver     37.5%  3/8
      In all               28.1%  9/32

      """
    expect output_of("empty bay B2+C1@10%") == """
      Empty dives: B1+C1@0, C1@1/10+B2
      Dives left: 3 of 5

      Where the wreck lies (* dive here, [ ] closed)
              A       B        C
      1  *31.9%  *16.0%     9.6%
      2      0%  *21.3%  [21.3%]

      The same odds as exact fractions
             A      B      C
      1  15/47  15/94   9/94
      2      0  10/47  10/47

      Account           At first    Now  Exactly
      The sponge diver     75.0%  63.8%  30/47
      The harbor log       25.0%  36.2%  17/47

      Plan    Dives  Success  Exactly
      A1          1    31.9%  15/47
      B1          1    12.0%  45/376
      B2          1    10.6%  5/47
      In all      3    54.5%  205/376

      Dive next at A1.

      """
  })
}

test "promises can take every dive, even in a square with no chance" with scenarios {
  with_file("dives 2\n\n{harbor}promised A2 C1\n", () => {
    expect output_of("show bay") == """
      Empty dives: none yet
      Dives left: 2 of 2
      Still promised: C1, A2

      Where the wreck lies (* dive here, [ ] closed)
             A      B        C
      1  18.8%  37.5%    *6.3%
      2    *0%  25.0%  [12.5%]

      The same odds as exact fractions
            A    B     C
      1  3/16  3/8  1/16
      2     0  1/4   1/8

      Account           At first    Now  Exactly
      The sponge diver     75.0%  75.0%  3/4
      The harbor log       25.0%  25.0%  1/4

      Plan    Dives  Success  Exactly
      C1          1     3.1%  1/32
      A2          1       0%  0
      In all      2     3.1%  1/32

      Dive next at C1.

      """
  })
}

test "promised dives are planned when none could find the wreck, and the rest are spare"
    with scenarios {
  hopeless = "detection\n  0  1/2  1/2\n\naccount 1 The harbor log\n  1  .  .\n"
  with_file("dives 4\n\n{hopeless}\npromised C1 B1\n", () => {
    expect output_of("show bay") == """
      Empty dives: none yet
      Dives left: 4 of 4
      Still promised: B1, C1

      Where the wreck lies (* dive here, [ ] closed)
            A    B    C
      1  100%  *0%  *0%

      The same odds as exact fractions
         A  B  C
      1  1  0  0

      Account         At first   Now  Exactly
      The harbor log      100%  100%  1

      Plan    Dives  Success  Exactly
      B1          1       0%  0
      C1          1       0%  0
      In all      2       0%  0
      2 dives are spare, since no further dive could find the wreck.

      Dive next at B1.

      """
  })
}

test "a dive is saved even if it leaves too few for the promises" with scenarios {
  with_file("dives 2\n\n{harbor}promised A2 C1 C2\n", () => {
    printed = output_of("empty bay B1")
    expect printed.starts_with("Empty dives: B1\nDives left: 1 of 2\nStill promised: C1, A2, C2\n")
    expect printed.ends_with("""

      Plan    Dives  Success  Exactly
      C1          1     4.3%  1/23
      In all      1     4.3%  1/23

      Dive next at C1.

      """)
  })
}

test "the report says when too few dives are left for a promise" with scenarios {
  with_file("dives 3\n{three_squares}promised B1 C1\n", () => {
    expect output_of("empty bay A1 A1") == """
      Empty dives: A1 (2 times)
      Dives left: 1 of 3
      Still promised: B1, C1
      Promised but not planned: C1 (too few dives)

      Where the wreck lies (* dive here, [ ] closed)
             A       B      C
      1  50.0%  *25.0%  25.0%

      The same odds as exact fractions
           A    B    C
      1  1/2  1/4  1/4

      Account  At first   Now  Exactly
      Log          100%  100%  1

      Plan    Dives  Success  Exactly
      B1          1    12.5%  1/8
      In all      1    12.5%  1/8

      Dive next at B1.

      """
  })
}

test "the report says when a promised square is closed, even with no dives left" with scenarios {
  with_file("dives 1\n{three_squares}promised C1 B1 A1\nclosed A1\nempty B1\n", () => {
    expect output_of("show bay") == """
      Empty dives: B1
      Dives left: 0 of 1
      Still promised: A1, C1
      Promised but not planned: A1 (closed), C1 (too few dives)

      Where the wreck lies (* dive here, [ ] closed)
               A     B      C
      1  [84.2%]  5.3%  10.5%

      The same odds as exact fractions
             A     B     C
      1  16/19  1/19  2/19

      Account  At first   Now  Exactly
      Log          100%  100%  1

      No dives are left.

      """
    expect output_of("searched bay").starts_with("Empty dives: B1\nDives left: 0 of 1\n\nHow well")
  })
}
