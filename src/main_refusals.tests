// What the commands refuse: first mistakes in the file, and then dives that `empty` can't add.
import server/scenarios { read_file, run_command, write_file }
import ./main { harbor, no_square_left, output_of, refusal, small_bay, with_file }

const uneven_tabs = "this row's tabs don't match those of the row above; "
  + `write "." in a blank cell, or line rows up with spaces`

fn expect_every_command_refuses(file: Str, message: Str) {
  with_file(file, () => {
    expect run_command("show bay") == refusal(1, "bay: {message}")
    expect run_command("searched bay") == refusal(1, "bay: {message}")
    expect run_command("empty bay A1") == refusal(1, "bay: {message}; nothing was saved")
    expect read_file("bay") == file
  })
}

test "show and searched say what's wrong with a file" with scenarios {
  command = each("show other", "searched other")
  with_file(small_bay, () => {
    expect run_command(command) == refusal(2, "other: no such file or folder")
    write_file("other", "{small_bay}empty A2")
    expect run_command(command) == refusal(1, `other: line 6: "A2" isn't a square from A1 to C1`)
    write_file("other", "{small_bay.replace("1/2", "1")}empty A1 B1")
    expect run_command(command) == refusal(1, "other: {no_square_left}")
  })
}

test "empty leaves a file alone if it's missing or isn't text" with scenarios {
  with_file(small_bay, () => {
    expect run_command("empty other A1")
      == refusal(2, "other: no such file or folder; nothing was saved")
    expect read_file("other") is none
    write_file("other", [0xff])
    expect run_command("empty other A1")
      == refusal(2, "other: it isn't UTF-8 text; nothing was saved")
  })
}

test "a wrong promise is refused by every command" with scenarios {
  word = each("D1", "B1+B2")
  expect_every_command_refuses(
    "dives 5\n\n{harbor}promised B1 {word}\n",
    "line 16: \"{word}\" isn't a square from A1 to C2",
  )
}

test "a weight that has lost its % is refused" with scenarios {
  expect_every_command_refuses(
    "dives 3\ndetection\n  1/2  1/2\naccount 60% Log\n  1  .\naccount 40 Diver\n  .  1\n",
    `line 6: "40" has no %, but another weight has one`,
  )
}

test "a number in an account's rows that has lost its % is refused" with scenarios {
  expect_every_command_refuses(
    "dives 3\ndetection\n  1/2  1/2\n  1/2  1/2\naccount 1 Log\n  1    .\n  80%  19%\n",
    `line 6: "1" has no %, but another number in this account's rows has one`,
  )
}

test "a row that has lost a % is reported before a later weight that has" with scenarios {
  accounts = "account 1/2 Log\n  0%  7\naccount 25% Diver\n  .  1\naccount 25 Net\n  1  1\n"
  expect_every_command_refuses(
    "dives 3\ndetection\n  1/2  1/2\n{accounts}",
    `line 5: "7" has no %, but another number in this account's rows has one`,
  )
}

test "a repeated name is reported before an earlier weight that has lost its %" with scenarios {
  accounts = "account 60% Ο ψαράς\n  1  .\naccount 30 Log\n  .  1\naccount 10% Ο ΨΑΡΑΣ\n  1  1\n"
  expect_every_command_refuses(
    "dives 3\ndetection\n  1/2  1/2\n{accounts}",
    `line 8: there's already an account named "Ο ΨΑΡΑΣ"`,
  )
}

test "a slanting coast with blank cells is refused" with scenarios {
  expect_every_command_refuses(
    "dives 3\ndetection\n\t0.5\t0.5\n0.5\t0.5\t\naccount 1 Log\n\t8\t1\n1\t1\t\n",
    "line 4: {uneven_tabs}",
  )
}

test "a blank cell inside an account's row is refused" with scenarios {
  expect_every_command_refuses(
    "dives 3\ndetection\n  0.5  0.5\n  0.5  0.5\naccount 1 Log\n1\t\t8\n1\t1\t\n",
    "line 7: {uneven_tabs}",
  )
}

test "a weight with a space for its thousands is refused" with scenarios {
  expect_every_command_refuses(
    "dives 3\ndetection\n  1/2  1/2\naccount 1 000 Log\n  1  .\naccount 500 Diver\n  .  1\n",
    `line 4: a weight has no spaces, and a name can't begin with "000"`,
  )
}

test "if one dive is refused, none is saved" with scenarios {
  with_file(small_bay, () => {
    expect run_command("empty bay A1 D1")
      == refusal(1, `bay: "D1" isn't a square from A1 to C1; nothing was saved`)
    expect run_command("empty bay B1 B1 B1 B1") == refusal(
      1,
      `bay: the empty dives come to 4, but the "dives" line allows 3; nothing was saved`,
    )
    expect read_file("bay") == small_bay

    certain = small_bay.replace("1/2", "1")
    write_file("bay", certain)
    expect run_command("empty bay A1 B1") == refusal(1, "bay: {no_square_left}; nothing was saved")
    expect read_file("bay") == certain
  })
}

test "an abandoned dive counts toward those that the file allows" with scenarios {
  file = "dives 2\ndetection\n  1/2  1/2\naccount 1 Log\n  1  1\nempty A1@0\n"
  with_file(file, () => {
    too_many = `the empty dives come to 3, but the "dives" line allows 2`
    expect run_command("empty bay A1 B1") == refusal(1, "bay: {too_many}; nothing was saved")
    expect read_file("bay") == file
  })
}

test "a wrong dive is quoted as it was typed, and leaves the bay unsearched" with scenarios {
  with_file("dives 6\n\n{harbor}", () => {
    expect run_command("empty bay B1@30% B2+b2@1/2")
      == refusal(1, `bay: "B2+b2@1/2" names a square twice; nothing was saved`)
    too_high = `in "A1+B1@30", the chance for B1 is over 1; for a percentage, add %`
    expect run_command("empty bay A1+B1@30") == refusal(1, "bay: {too_high}; nothing was saved")
    expect read_file("bay") == "dives 6\n\n{harbor}"
    expect output_of("searched bay") == """
      Empty dives: none yet
      Dives left: 6 of 6

      How well each square has been searched ([ ] closed)
          A   B     C
      1  0%  0%    0%
      2  0%  0%  [0%]

      Account           Searched  Exactly
      The harbor log          0%  0
      The sponge diver        0%  0
      In all                  0%  0

      """
  })
}

test "dives that would rule out every square leave the file as it was, to be shown as before"
    with scenarios {
  file = "dives 3\ndetection\n  1  100%\naccount 1 Diver #2\n  1  3\n"
  with_file(file, () => {
    expect run_command("empty bay A1 B1") == refusal(1, "bay: {no_square_left}; nothing was saved")
    expect read_file("bay") == file
    expect output_of("show bay") == """
      Empty dives: none yet
      Dives left: 3 of 3

      Where the wreck lies (* dive here, [ ] closed)
              A       B
      1  *25.0%  *75.0%

      The same odds as exact fractions
           A    B
      1  1/4  3/4

      Account   At first   Now  Exactly
      Diver #2      100%  100%  1

      Plan    Dives  Success  Exactly
      A1          1    25.0%  1/4
      B1          1    75.0%  3/4
      In all      2     100%  1
      1 dive is spare, since no further dive could find the wreck.

      Dive next at B1.

      """
  })
}
