import ./search_file

fn report_of(file: Str) -> Text {
  entered = search_file.parse(file)
  write(entered, entered.outlook())
}

test "a report has the maps, the standings and the plan" {
  file = """
    dives 5
    detection
      1/2 1/2
      1   1/4
    account 3 Ο ψαράς
      2 1
      1 .
    account 2 The log
      . 1
      . 1
    closed B2
    empty A2 A1 A1
    """
  expect report_of(file) == """
    Empty dives: A1 (2 times), A2
    Dives left: 2 of 5

    Where the wreck lies (* dive here, [ ] closed)
           A        B
    1  12.0%   *56.0%
    2     0%  [32.0%]

    The same odds as exact fractions
          A      B
    1  3/25  14/25
    2     0   8/25

    Account  At first    Now  Exactly
    The log     40.0%  64.0%  16/25
    Ο ψαράς     60.0%  36.0%  9/25

    Plan    Dives  Success  Exactly
    B1          2    42.0%  21/50
    In all      2    42.0%  21/50

    Dive next at B1.

    """
}

const two_squares = "detection\n1 1/2\naccount 1 a\n1 1\n"

test "a report says why dives aren't assigned" {
  expect report_of("{two_squares}dives 1\nempty A1").ends_with("\nNo dives are left.\n")
  expect report_of("{two_squares}dives 2\nempty A1\nclosed B1")
    .ends_with("\nNo dive in an open square could find the wreck.\n")
  expect report_of("{two_squares}dives 3\nclosed B1").ends_with(
    "\n2 dives are spare, since no further dive could find the wreck.\n\nDive next at A1.\n"
  )
}

test "an account's name can't send commands to the terminal" {
  file = "{two_squares}dives 1\naccount 1 \u{1b}[2J\n1 1"
  expect not report_of(file).has('\u{1b}')
  entered = search_file.parse(file)
  expect not write_searched(entered, entered.searched()).has('\u{1b}')
}

test "dives are listed in order, and those that read alike are counted together" {
  expect report_of("{two_squares}dives 7\nempty B1 A1@.5 b1+a1 A1@0 A1 A1+B1 a1@50%").starts_with(
    "Empty dives: A1, A1+B1 (2 times), A1@0, A1@1/2 (2 times), B1\nDives left: 0 of 7\n"
  )
}

test "each square that's still promised is listed once, in reading order" {
  file =
    "dives 3\ndetection\n1 1\n1 1\naccount 1 a\n1 1\n1 1\npromised A2 b1\npromised B2 a2\nempty B2"
  expect report_of(file)
    .starts_with("Empty dives: B2\nDives left: 2 of 3\nStill promised: B1, A2\n\nWhere")
}

test "a promise leaves no trace once it's kept, or ever in how well the bay is searched" {
  file = "{two_squares}dives 3\nempty B1\n"
  expect report_of("{file}promised B1") == report_of(file)
  (plain, promised) = (search_file.parse(file), search_file.parse("{file}promised A1"))
  expect write_searched(promised, promised.searched()) == write_searched(plain, plain.searched())
}

test "a promise that the plan can't keep is still listed" {
  closed = report_of("{two_squares}dives 2\nempty A1\nclosed B1\npromised B1")
  expect closed.contains("\nStill promised: B1\nPromised but not planned: B1 (closed)\n\n")
  expect closed.ends_with("\nNo dive in an open square could find the wreck.\n")
  spent = report_of("{two_squares}dives 1\nempty A1\npromised B1")
  expect spent.contains("\nStill promised: B1\nPromised but not planned: B1 (too few dives)\n\n")
  expect spent.ends_with("\nNo dives are left.\n")
}
