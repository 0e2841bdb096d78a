// These tests run the real main on a simulated machine.
import server/scenarios {
  CommandResult, check_all_or_nothing, check_concurrent, read_file, run_command, start_command,
  write_file,
}
import ./drawn { Case, Draw, Swim }
import ./model

const small_bay = "dives 3\ndetection\n1 1/2 1\naccount 1 The log\n1 2 .\n"

// Runs the scene on a machine that has one file, named "bay".
fn with_file(contents: Str, scene: fn()) {
  scenarios.run(main, autostart: false, files: [("bay", contents)], scene)
}

fn refusal(exit_code: u8, message: Str) -> CommandResult {
  CommandResult { exit_code, stderr: "dive: {message}\n" }
}

test "show prints the report" with scenarios {
  with_file(small_bay, () => {
    entered = search_file.parse(small_bay)
    expect run_command("show bay")
      == CommandResult { stdout: report.write(entered, entered.outlook()) }
  })
}

test "show and searched say what's wrong with a file" with scenarios {
  command = each("show other", "searched other")
  with_file(small_bay, () => {
    expect run_command(command) == refusal(2, "other: no such file or folder")
    write_file("other", "{small_bay}empty A2")
    expect run_command(command) == refusal(1, `other: line 6: "A2" isn't a square from A1 to C1`)
    write_file("other", "{small_bay.replace("1/2", "1")}empty A1 B1")
    expect run_command(command) == refusal(1, "other: {contradiction}")
  })
}

test "a wrong command line is refused, and help is given" with scenarios {
  with_file(small_bay, () => {
    expect run_command(
      each("", "show", "swim bay", "show bay A1", "empty bay", "searched")
    ).exit_code == 2
    expect run_command("--help").stdout.contains("usage")
  })
}

test "empty saves the dives, and prints what show then would" with scenarios {
  with_file(small_bay, () => {
    printed = run_command("empty bay b1 B1")
    expect read_file("bay") == "{small_bay}empty B1 B1\n"
    expect printed == run_command("show bay")
    expect printed.stdout.contains("1  2/3  1/3  0\n")
  })
}

type NewDives = List<Swim> where 1 <= it.size <= 3

test "on a drawn file, empty saves just its dives or refuses them all" (draw: Draw, swims: NewDives)
    with scenarios {
  before = draw.case()
  dives = swims.map(swim => swim.legs(before.seabeds.size))
  after = Case { ..before, dives: before.dives + dives, left: before.left - dives.size }
  expected = if after.left < 0 { none } else { model.expected_report(after) }
  with_file(before.file(), () => {
    printed = run_command("empty bay {dives.map(legs => before.typed_dive(legs)).join(" ")}")
    saved = read_file("bay") else panic("the file is gone")
    if expected is some(text) {
      warnings = dives
        .flat_map(legs => legs.map(leg => leg.square).sorted())
        .filter(square => before.seabeds[square].is_closed)
        .map(square => "dive: {before.name(square)} is closed, but its dive was saved\n")
      expect printed == CommandResult { stdout: text, stderr: warnings.join("") }
      expect search_file.parse(saved) == search_file.parse(after.file())
      expect run_command("show bay") == CommandResult { stdout: text }
      searched = model.expected_searched(after) else panic("it's no contradiction")
      expect run_command("searched bay") == CommandResult { stdout: searched }
      expect read_file("bay") == saved
    } else {
      total = before.dives.size + before.left
      reason = if after.left < 0 {
        "the empty dives come to {after.dives.size}, but the \"dives\" line allows {total}"
      } else {
        copy contradiction
      }

      expect printed == refusal(1, "bay: {reason}; nothing was saved")
      expect saved == before.file()
    }
  })
}

test "a dive in a closed square counts, with a warning" with scenarios {
  with_file("{small_bay}closed B1\n", () => {
    printed = run_command("empty bay B1")
    expect printed == CommandResult {
      stdout: run_command("show bay").stdout,
      stderr: "dive: B1 is closed, but its dive was saved\n",
    }

    expect read_file("bay") == "{small_bay}closed B1\nempty B1\n"
  })
}

test "each closed square of each new dive gets a warning" with scenarios {
  with_file("{small_bay}closed B1 C1\nempty B1+C1\n", () => {
    warnings = ["B1", "C1", "C1"].map(name => "dive: {name} is closed, but its dive was saved\n")
    expect run_command("empty bay c1+a1@30%+b1 C1@0").stderr == warnings.join("")
  })
}

test "a plain part follows later edits of the detection, and an entered chance doesn't"
    with scenarios {
  with_file(small_bay, () => {
    expect run_command("empty bay b1@50% b1").stdout.contains("1  2/3  1/3  0\n")
    saved = "{small_bay}empty B1@1/2 B1\n"
    expect read_file("bay") == saved
    write_file("bay", saved.replace("1 1/2 1", "1 3/4 1"))
    expect run_command("show bay").stdout.contains("1  4/5  1/5  0\n")
  })
}

test "the help lists searched, and shows how a dive is written" with scenarios {
  with_file(small_bay, () => {
    expect run_command("--help").stdout.contains(each("searched FILE", "B1@1/4+B2+C1@0.1"))
  })
}

test "if one dive is refused, none is saved" with scenarios {
  with_file(small_bay, () => {
    expect run_command("empty bay A1 D1")
      == refusal(1, `bay: "D1" isn't a square from A1 to C1; nothing was saved`)
    expect run_command("empty bay B1 B1 B1 B1") == refusal(
      1,
      `bay: the empty dives come to 4, but the "dives" line allows 3; nothing was saved`,
    )
    expect read_file("bay") == small_bay

    certain = small_bay.replace("1/2", "1")
    write_file("bay", certain)
    expect run_command("empty bay A1 B1") == refusal(1, "bay: {contradiction}; nothing was saved")
    expect read_file("bay") == certain
  })
}

test "empty leaves a file alone if it's missing or isn't text" with scenarios {
  with_file(small_bay, () => {
    expect run_command("empty other A1")
      == refusal(2, "other: no such file or folder; nothing was saved")
    expect read_file("other") is none
    write_file("other", [0xff])
    expect run_command("empty other A1")
      == refusal(2, "other: it isn't UTF-8 text; nothing was saved")
  })
}

test "if the report is lost, the message says that the dives weren't" with scenarios {
  with_file(small_bay, () => {
    process = start_command("empty bay A1")
    process.close_output()
    expect process.wait_for_exit(1m) == 3
    expect read_file("bay") == "{small_bay}empty A1\n"
  })
}

test "show and searched say so if their report is lost" with scenarios {
  with_file(small_bay, () => {
    process = start_command(each("show bay", "searched bay"))
    process.close_output()
    expect process.wait_for_exit(1m) == 3
  })
}

table Concurrent | arguments: Str {
  show           | "show bay"
  searched       | "searched bay"
  one_dive       | "empty bay A1"
  two_dives      | "empty bay B1 C1"
}

test "two commands at once act as if one ran after the other" with scenarios {
  (first, second) = (each(Concurrent.all), each(Concurrent.all))
  with_file(small_bay, () => check_concurrent(first.arguments, second.arguments))
}

test "whatever fails, all of the dives are saved or none" with scenarios {
  with_file(small_bay, () => check_all_or_nothing("empty bay A1 B1", reads: ["show bay"]))
}

const harbor = """
  detection
    100%  3/4  0.5
     80%  1/2  0.25

  account 1 The harbor log
    .  .  1
    .  1  2

  account 3 The sponge diver
    1  2  .
    .  1  .

  closed C2

  """

fn output_of(command: Str, warnings: Str = "") -> Text {
  printed = run_command(command)
  expect printed.exit_code == 0 and printed.stderr == warnings
  printed.stdout
}

test "a murky dive, a long swim and an abandoned dive are entered" with scenarios {
  with_file("dives 6\n\n{harbor}", () => {
    expect output_of("empty bay b1@25%") == """
      Empty dives: B1@1/4
      Dives left: 5 of 6

      Where the wreck lies (* dive here, [ ] closed)
              A       B        C
      1  *20.7%  *31.0%     6.9%
      2      0%  *27.6%  [13.8%]

      The same odds as exact fractions
            A     B     C
      1  6/29  9/29  2/29
      2     0  8/29  4/29

      Account           At first    Now  Exactly
      The sponge diver     75.0%  72.4%  21/29
      The harbor log       25.0%  27.6%  8/29

      Plan    Dives  Success  Exactly
      A1          1    20.7%  6/29
      B1          2    29.1%  135/464
      B2          2    20.7%  6/29
      In all      5    70.5%  327/464

      Dive next at B1.

      """
    warning = "dive: C2 is closed, but its dive was saved\n"
    expect output_of("empty bay C2+B2+B1@1/3 A1@0", warning) == """
      Empty dives: A1@0, B1@1/4, B1@1/3+B2+C2
      Dives left: 3 of 6

      Where the wreck lies (* dive here, [ ] closed)
              A       B        C
      1  *28.6%  *28.6%     9.5%
      2      0%  *19.0%  [14.3%]

      The same odds as exact fractions
           A     B     C
      1  2/7   2/7  2/21
      2    0  4/21   1/7

      Account           At first    Now  Exactly
      The sponge diver     75.0%  71.4%  5/7
      The harbor log       25.0%  28.6%  2/7

      Plan    Dives  Success  Exactly
      A1          1    28.6%  2/7
      B1          1    21.4%  3/14
      B2          1     9.5%  2/21
      In all      3    59.5%  25/42

      Dive next at A1.

      """
    expect output_of("searched bay") == """
      Empty dives: A1@0, B1@1/4, B1@1/3+B2+C2
      Dives left: 3 of 6

      How well each square has been searched ([ ] closed)
          A      B        C
      1  0%  50.0%       0%
      2  0%  50.0%  [25.0%]

      Account           Searched  Exactly
      The harbor log       25.0%  1/4
      The sponge diver     37.5%  3/8
      In all               34.4%  11/32

      """
  })
}

test "a square is ruled out by its dive's chance, and not by its detection" with scenarios {
  with_file("dives 4\n\n{harbor}empty B1@100% A1@0.5\n", () => {
    expect output_of("show bay") == """
      Empty dives: A1@1/2, B1@1
      Dives left: 2 of 4

      Where the wreck lies (* dive here, [ ] closed)
              A       B        C
      1  *17.6%      0%    11.8%
      2      0%  *47.1%  [23.5%]

      The same odds as exact fractions
            A     B     C
      1  3/17     0  2/17
      2     0  8/17  4/17

      Account           At first    Now  Exactly
      The sponge diver     75.0%  52.9%  9/17
      The harbor log       25.0%  47.1%  8/17

      Plan    Dives  Success  Exactly
      A1          1    17.6%  3/17
      B2          1    23.5%  4/17
      In all      2    41.2%  7/17

      Dive next at B2.

      """
  })
}

test "searched lists every account as entered, even one with no weight" with scenarios {
  tale = "account 0 A folk tale\n  1  .  .\n  1  .  .\n"
  dives = "empty B2 B1@75% b2+b1 B1@0.3\nempty B1 B1+B2 B1@6/8 A2+C1@1\n"
  with_file("dives 8\n\n{harbor}\n{tale}\n{dives}", () => {
    expect output_of("searched bay") == """
      Empty dives: B1, B1+B2 (2 times), B1@3/10, B1@3/4 (2 times), C1@1+A2, B2
      Dives left: 0 of 8

      How well each square has been searched ([ ] closed)
             A      B     C
      1     0%  99.9%  100%
      2  80.0%  87.5%  [0%]

      Account           Searched  Exactly
      The harbor log       46.9%  15/32
      The sponge diver     71.8%  14713/20480
      A folk tale          40.0%  2/5
      In all               65.6%  53739/81920

      """
  })
}

test "a wrong dive is quoted as it was typed, and leaves the bay unsearched" with scenarios {
  with_file("dives 6\n\n{harbor}", () => {
    expect run_command("empty bay B1@30% B2+b2@1/2")
      == refusal(1, `bay: "B2+b2@1/2" names a square twice; nothing was saved`)
    too_high = `in "A1+B1@30", the chance for B1 is over 1; for a percentage, add %`
    expect run_command("empty bay A1+B1@30") == refusal(1, "bay: {too_high}; nothing was saved")
    expect read_file("bay") == "dives 6\n\n{harbor}"
    expect output_of("searched bay") == """
      Empty dives: none yet
      Dives left: 6 of 6

      How well each square has been searched ([ ] closed)
          A   B     C
      1  0%  0%    0%
      2  0%  0%  [0%]

      Account           Searched  Exactly
      The harbor log          0%  0
      The sponge diver        0%  0
      In all                  0%  0

      """
  })
}

test "a promise has a dive until it's kept, which an abandoned dive doesn't do" with scenarios {
  with_file("dives 5\n\n{harbor}promised c1 B1\npromised C1\n", () => {
    expect output_of("show bay") == """
      Empty dives: none yet
      Dives left: 5 of 5
      Still promised: B1, C1

      Where the wreck lies (* dive here, [ ] closed)
              A       B        C
      1  *18.8%  *37.5%    *6.3%
      2      0%  *25.0%  [12.5%]

      The same odds as exact fractions
            A    B     C
      1  3/16  3/8  1/16
      2     0  1/4   1/8

      Account           At first    Now  Exactly
      The sponge diver     75.0%  75.0%  3/4
      The harbor log       25.0%  25.0%  1/4

      Plan    Dives  Success  Exactly
      A1          1    18.8%  3/16
      B1          2    35.2%  45/128
      C1          1     3.1%  1/32
      B2          1    12.5%  1/8
      In all      5    69.5%  89/128

      Dive next at B1.

      """
    expect output_of("empty bay C1@0+B1") == """
      Empty dives: B1+C1@0
      Dives left: 4 of 5
      Still promised: C1

      Where the wreck lies (* dive here, [ ] closed)
              A       B        C
      1  *26.1%  *13.0%    *8.7%
      2      0%  *34.8%  [17.4%]

      The same odds as exact fractions
            A     B     C
      1  6/23  3/23  2/23
      2     0  8/23  4/23

      Account           At first    Now  Exactly
      The sponge diver     75.0%  65.2%  15/23
      The harbor log       25.0%  34.8%  8/23

      Plan    Dives  Success  Exactly
      A1          1    26.1%  6/23
      B1          1     9.8%  9/92
      C1          1     4.3%  1/23
      B2          1    17.4%  4/23
      In all      4    57.6%  53/92

      Dive next at A1.

      """
    expect output_of("searched bay") == """
      Empty dives: B1+C1@0
      Dives left: 4 of 5

      How well each square has been searched ([ ] closed)
          A      B     C
      1  0%  75.0%    0%
      2  0%     0%  [0%]

      Account           Searched  Exactly
      The harbor log          0%  0
      The sponge diver     37.5%  3/8
      In all               28.1%  9/32

      """
    expect output_of("empty bay B2+C1@10%") == """
      Empty dives: B1+C1@0, C1@1/10+B2
      Dives left: 3 of 5

      Where the wreck lies (* dive here, [ ] closed)
              A       B        C
      1  *31.9%  *16.0%     9.6%
      2      0%  *21.3%  [21.3%]

      The same odds as exact fractions
             A      B      C
      1  15/47  15/94   9/94
      2      0  10/47  10/47

      Account           At first    Now  Exactly
      The sponge diver     75.0%  63.8%  30/47
      The harbor log       25.0%  36.2%  17/47

      Plan    Dives  Success  Exactly
      A1          1    31.9%  15/47
      B1          1    12.0%  45/376
      B2          1    10.6%  5/47
      In all      3    54.5%  205/376

      Dive next at A1.

      """
  })
}

test "promises can take every dive, even in a square with no chance" with scenarios {
  with_file("dives 2\n\n{harbor}promised A2 C1\n", () => {
    expect output_of("show bay") == """
      Empty dives: none yet
      Dives left: 2 of 2
      Still promised: C1, A2

      Where the wreck lies (* dive here, [ ] closed)
             A      B        C
      1  18.8%  37.5%    *6.3%
      2    *0%  25.0%  [12.5%]

      The same odds as exact fractions
            A    B     C
      1  3/16  3/8  1/16
      2     0  1/4   1/8

      Account           At first    Now  Exactly
      The sponge diver     75.0%  75.0%  3/4
      The harbor log       25.0%  25.0%  1/4

      Plan    Dives  Success  Exactly
      C1          1     3.1%  1/32
      A2          1       0%  0
      In all      2     3.1%  1/32

      Dive next at C1.

      """
  })
}

test "promised dives are planned when none could find the wreck, and the rest are spare"
    with scenarios {
  hopeless = "detection\n  0  1/2  1/2\n\naccount 1 The harbor log\n  1  .  .\n"
  with_file("dives 4\n\n{hopeless}\npromised C1 B1\n", () => {
    expect output_of("show bay") == """
      Empty dives: none yet
      Dives left: 4 of 4
      Still promised: B1, C1

      Where the wreck lies (* dive here, [ ] closed)
            A    B    C
      1  100%  *0%  *0%

      The same odds as exact fractions
         A  B  C
      1  1  0  0

      Account         At first   Now  Exactly
      The harbor log      100%  100%  1

      Plan    Dives  Success  Exactly
      B1          1       0%  0
      C1          1       0%  0
      In all      2       0%  0
      2 dives are spare, since no further dive could find the wreck.

      Dive next at B1.

      """
  })
}

test "a wrong promise is refused by every command" with scenarios {
  word = each("D1", "B1+B2")
  expect_every_command_refuses(
    "dives 5\n\n{harbor}promised B1 {word}\n",
    "line 16: \"{word}\" isn't a square from A1 to C2",
  )
}

test "a dive is saved even if it leaves too few for the promises" with scenarios {
  with_file("dives 2\n\n{harbor}promised A2 C1 C2\n", () => {
    printed = output_of("empty bay B1")
    expect printed.starts_with("Empty dives: B1\nDives left: 1 of 2\nStill promised: C1, A2, C2\n")
    expect printed.ends_with("""

      Plan    Dives  Success  Exactly
      C1          1     4.3%  1/23
      In all      1     4.3%  1/23

      Dive next at C1.

      """)
  })
}

fn expect_every_command_refuses(file: Str, message: Str) {
  with_file(file, () => {
    expect run_command("show bay") == refusal(1, "bay: {message}")
    expect run_command("searched bay") == refusal(1, "bay: {message}")
    expect run_command("empty bay A1") == refusal(1, "bay: {message}; nothing was saved")
    expect read_file("bay") == file
  })
}

test "a weight that has lost its % is refused" with scenarios {
  expect_every_command_refuses(
    "dives 3\ndetection\n  1/2  1/2\naccount 60% Log\n  1  .\naccount 40 Diver\n  .  1\n",
    `line 6: "40" has no %, but another weight has one`,
  )
}

test "a number in an account's rows that has lost its % is refused" with scenarios {
  expect_every_command_refuses(
    "dives 3\ndetection\n  1/2  1/2\n  1/2  1/2\naccount 1 Log\n  1    .\n  80%  19%\n",
    `line 6: "1" has no %, but another number in this account's rows has one`,
  )
}

const uneven_tabs = "this row's tabs don't match those of the row above; "
  + `write "." in a blank cell, or line rows up with spaces`

test "a slanting coast with blank cells is refused" with scenarios {
  expect_every_command_refuses(
    "dives 3\ndetection\n\t0.5\t0.5\n0.5\t0.5\t\naccount 1 Log\n\t8\t1\n1\t1\t\n",
    "line 4: {uneven_tabs}",
  )
}

test "a blank cell inside an account's row is refused" with scenarios {
  expect_every_command_refuses(
    "dives 3\ndetection\n  0.5  0.5\n  0.5  0.5\naccount 1 Log\n1\t\t8\n1\t1\t\n",
    "line 7: {uneven_tabs}",
  )
}

test "a weight with a space for its thousands is refused" with scenarios {
  expect_every_command_refuses(
    "dives 3\ndetection\n  1/2  1/2\naccount 1 000 Log\n  1  .\naccount 500 Diver\n  .  1\n",
    `line 4: a weight has no spaces, and a name can't begin with "000"`,
  )
}

test "a file that comes close to all three slips is read as before" with scenarios {
  chances = "detection\n\t1\t50%\t# the shore\n\t 1/2\t0.5\n"
  survey = "account 75% 1907 survey\n2\t1\t\n.\t1\n"
  with_file("dives 2\n{chances}{survey}account 1/4 Diver\n  0    50%\n  1/4  0.25\n", () => {
    expect output_of("show bay") == """
      Empty dives: none yet
      Dives left: 2 of 2

      Where the wreck lies (* dive here, [ ] closed)
              A       B
      1  *37.5%  *31.3%
      2    6.3%   25.0%

      The same odds as exact fractions
            A     B
      1   3/8  5/16
      2  1/16   1/4

      Account      At first    Now  Exactly
      1907 survey     75.0%  75.0%  3/4
      Diver           25.0%  25.0%  1/4

      Plan    Dives  Success  Exactly
      A1          1    37.5%  3/8
      B1          1    15.6%  5/32
      In all      2    53.1%  17/32

      Dive next at A1.

      """
  })
}

const three_squares = "detection\n  1/2  1/2  1/2\naccount 1 Log\n  8  1  1\n"

test "the report says when too few dives are left for a promise" with scenarios {
  with_file("dives 3\n{three_squares}promised B1 C1\n", () => {
    expect output_of("empty bay A1 A1") == """
      Empty dives: A1 (2 times)
      Dives left: 1 of 3
      Still promised: B1, C1
      Promised but not planned: C1 (too few dives)

      Where the wreck lies (* dive here, [ ] closed)
             A       B      C
      1  50.0%  *25.0%  25.0%

      The same odds as exact fractions
           A    B    C
      1  1/2  1/4  1/4

      Account  At first   Now  Exactly
      Log          100%  100%  1

      Plan    Dives  Success  Exactly
      B1          1    12.5%  1/8
      In all      1    12.5%  1/8

      Dive next at B1.

      """
  })
}

test "the report says when a promised square is closed, even with no dives left" with scenarios {
  with_file("dives 1\n{three_squares}promised C1 B1 A1\nclosed A1\nempty B1\n", () => {
    expect output_of("show bay") == """
      Empty dives: B1
      Dives left: 0 of 1
      Still promised: A1, C1
      Promised but not planned: A1 (closed), C1 (too few dives)

      Where the wreck lies (* dive here, [ ] closed)
               A     B      C
      1  [84.2%]  5.3%  10.5%

      The same odds as exact fractions
             A     B     C
      1  16/19  1/19  2/19

      Account  At first   Now  Exactly
      Log          100%  100%  1

      No dives are left.

      """
    expect output_of("searched bay").starts_with("Empty dives: B1\nDives left: 0 of 1\n\nHow well")
  })
}

test "dives that would rule out every square leave the file as it was, to be shown as before"
    with scenarios {
  file = "dives 3\ndetection\n  1  100%\naccount 1 Diver #2\n  1  3\n"
  with_file(file, () => {
    expect run_command("empty bay A1 B1") == refusal(1, "bay: {contradiction}; nothing was saved")
    expect read_file("bay") == file
    expect output_of("show bay") == """
      Empty dives: none yet
      Dives left: 3 of 3

      Where the wreck lies (* dive here, [ ] closed)
              A       B
      1  *25.0%  *75.0%

      The same odds as exact fractions
           A    B
      1  1/4  3/4

      Account   At first   Now  Exactly
      Diver #2      100%  100%  1

      Plan    Dives  Success  Exactly
      A1          1    25.0%  1/4
      B1          1    75.0%  3/4
      In all      2     100%  1
      1 dive is spare, since no further dive could find the wreck.

      Dive next at B1.

      """
  })
}

test "an abandoned dive counts toward those that the file allows" with scenarios {
  file = "dives 2\ndetection\n  1/2  1/2\naccount 1 Log\n  1  1\nempty A1@0\n"
  with_file(file, () => {
    too_many = `the empty dives come to 3, but the "dives" line allows 2`
    expect run_command("empty bay A1 B1") == refusal(1, "bay: {too_many}; nothing was saved")
    expect read_file("bay") == file
  })
}

test "odds near 0 or 1 aren't rounded to them, and accounts that tie keep their order"
    with scenarios {
  accounts = "account 1 Log\r  1999  1\raccount 1 Diver\r  1  .\r"
  with_file("dives 2\rdetection\r  0  1/2\r{accounts}closed B1 # the ferry lane\r", () => {
    expect output_of("show bay") == """
      Empty dives: none yet
      Dives left: 2 of 2

      Where the wreck lies (* dive here, [ ] closed)
              A        B
      1  >99.9%  [<0.1%]

      The same odds as exact fractions
                 A       B
      1  3999/4000  1/4000

      Account  At first    Now  Exactly
      Log         50.0%  50.0%  1/2
      Diver       50.0%  50.0%  1/2

      No dive in an open square could find the wreck.

      """
  })
}

test "where detection is certain, only a plain dive rules the square out" with scenarios {
  file = "dives 3\ndetection\n  100%  100%  1/2\naccount 1 Log\n  1  1  1\nempty A1 B1@1/2\n"
  with_file(file, () => {
    expect output_of("show bay") == """
      Empty dives: A1, B1@1/2
      Dives left: 1 of 3

      Where the wreck lies (* dive here, [ ] closed)
          A       B      C
      1  0%  *33.3%  66.7%

      The same odds as exact fractions
         A    B    C
      1  0  1/3  2/3

      Account  At first   Now  Exactly
      Log          100%  100%  1

      Plan    Dives  Success  Exactly
      B1          1    33.3%  1/3
      In all      1    33.3%  1/3

      Dive next at B1.

      """
  })
}

test "a repeated name is reported before an earlier weight that has lost its %" with scenarios {
  accounts = "account 60% Ο ψαράς\n  1  .\naccount 30 Log\n  .  1\naccount 10% Ο ΨΑΡΑΣ\n  1  1\n"
  expect_every_command_refuses(
    "dives 3\ndetection\n  1/2  1/2\n{accounts}",
    `line 8: there's already an account named "Ο ΨΑΡΑΣ"`,
  )
}

test "a row that has lost a % is reported before a later weight that has" with scenarios {
  accounts = "account 1/2 Log\n  0%  7\naccount 25% Diver\n  .  1\naccount 25 Net\n  1  1\n"
  expect_every_command_refuses(
    "dives 3\ndetection\n  1/2  1/2\n{accounts}",
    `line 5: "7" has no %, but another number in this account's rows has one`,
  )
}
