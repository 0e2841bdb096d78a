import ./drawn { Case, Draw, DrawnPart, NewDives, Number }
import ./samples { dives_of, fractions, odds_text }

const valid = """
  dives 3  # by the permit
  detection
    1/2 100%
    .   0.25

  account 3 Ο σφουγγαράς #2
    1 .
    # a comment between rows
    2 1
  account 1 The log
    . 1
    . .
  closed b1
  empty A1 A2
  empty A1
  """

// Returns the message of the mistake that this reading fails with, or "none" if it succeeds.
fn complaint_from<T>(read: fn() -> T fails Mistake) -> Text {
  _ = read() catch e { return "{e}" }
  "none"
}

fn complaint(file: Str) -> Text { complaint_from(() => parse(file)) }

// Returns the complaint about the valid file, once a part of it has been replaced.
fn complaint_after_edit(part: Str, replacement: Str) -> Text {
  complaint(valid.replace(part, replacement))
}

fn dive_complaint(word: Str) -> Text {
  complaint_from(() => parse_dive(none, word, Grid { columns: 2, rows: 2 }))
}

test "every part of a file is read" {
  with_tabs = valid.replace(".   0.25", ". 0.25").replace(" ", "\u{a0}\t")
  read = parse(each(valid, "\u{feff}" + valid.replace("\n", "\r\n"), with_tabs))
  expect read.bay == Grid { columns: 2, rows: 2 }
  expect "{read.sight.misses} over {read.sight.scale}" == "[50, 0, 100, 75] over 100"
  expect read.accounts.map(account => account.name) == ["Ο σφουγγαράς #2", "The log"]
  expect read.accounts.map(account => odds_text(account.spread)) == ["1/4 0 1/2 1/4", "0 1 0 0"]
  expect odds_text(read.weights) == "3/4 1/4"
  expect (read.closed, read.empty_dives, read.total_dives)
    == ([1], dives_of("A1 A2 A1", read.bay), 3)
}

test "a comment doesn't hide the line after it" {
  newline = each("\r", "\u{2028}")
  read = parse("{valid.replace("dives 3", "dives 4")} # Monday{newline}empty B2{newline}closed A1")
  expect (read.closed, read.empty_dives) == ([1, 0], dives_of("A1 A2 A1 B2", read.bay))
}

test "rows that end with a carriage return don't run together" {
  expect parse("dives 1\ndetection\n1 1\r1 1\naccount 1 a\n3 1\r1 9").bay
    == Grid { columns: 2, rows: 2 }
}

test "a drawn file reads the same however its lines end" (draw: Draw) {
  drawn = draw.case()
  var plain = copy drawn
  plain.style.line_ends = [:line_feed]
  expect parse(drawn.file()) == parse(plain.file())
}

test "each line end counts once in a mistake's line number" {
  file = valid.replace("b1", "C1").replace("\n", each("\r\n", "\r", "\u{2028}"))
  expect parse(file) fails Mistake { line: some(13), .. }
}

test "entries may come in any order" {
  expect parse("empty A1\naccount 1 a\n1\ndetection\n0\ndives 1").empty_dives == dives_of("A1")
}

test "a line that's out of place is refused" {
  expect complaint_after_edit("closed", "close")
    == `line 13: "close" isn't one of dives, detection, account, closed, empty, promised`
  expect complaint_after_edit("closed b1", "closed b1\n1 2")
    == `line 14: a row of numbers belongs under "detection" or "account"`
  expect complaint_after_edit("closed b1", "dives 4") == `line 13: this is a second "dives" line`
  expect complaint_after_edit("closed b1", "detection")
    == `line 13: this is a second "detection" line`
  expect complaint("") == `there's no "dives" line`
  expect complaint("dives 1") == `there's no "detection" line`
}

test "a wrong number of dives is refused" {
  expect complaint_after_edit(
    "dives 3",
    each("dives", "dives -1", "dives 1.5", "dives 3 4", "dives " + "9".repeat(18)),
  ) == `line 1: "dives" needs one whole number, as in "dives 6"`
  expect complaint_after_edit("dives 3", "dives 2")
    == `the empty dives come to 3, but the "dives" line allows 2`
}

test "a wrong chance of detection is refused" {
  expect complaint_after_edit("0.25", each("25", "101%", "5/4"))
    == "line 4: the chance for B2 is over 1; for a percentage, add %"
  expect complaint_after_edit("0.25", "0,25")
    == `line 4: "0,25" isn't a number such as 3, 3/4, 0.75 or 75%`
  expect complaint_after_edit("1/2", "-1/2")
    == `line 3: "-1/2" isn't a number such as 3, 3/4, 0.75 or 75%`
  expect complaint_after_edit("0.25", "")
    == "line 4: this row has 1 number, but the bay's rows have 2"
  expect complaint_after_edit(
    "detection",
    each("detection 1/2", "detection\nclosed A1\naccount 1 a"),
  ) == `line 2: "detection" needs its rows of chances on the lines below it`
}

test "a wrong account is refused" {
  expect complaint_after_edit("1 The log", "1")
    == `line 10: "account" needs a weight and a name, as in "account 3 The log"`
  expect complaint_after_edit("1 The log", "The log")
    == `line 10: "The" isn't a number such as 3, 3/4, 0.75 or 75%`
  expect complaint_after_edit("The log", "ο Σφουγγαράς #2")
    == `line 10: there's already an account named "ο Σφουγγαράς #2"`
  expect complaint_after_edit(". 1", ". 0") == "line 10: this account gives no square any chance"
  expect complaint_after_edit(". 1", "") == "line 10: this has 1 row, but the bay has 2"
  expect complaint("dives 1\ndetection\n1\n" + each("", "account 0 a\n1"))
    == "there's no account with a weight above zero"
}

test "of several mistakes, a missing % comes after the accounts' others, and before the squares'" {
  slip = valid.replace("2 1\n", "2% 1\n")
  lacks_percent = `line 7: "1" has no %, but another number in this account's rows has one`
  expect complaint(slip.replace("b1", "C1")) == lacks_percent
  expect complaint(slip.replace("account 3", "account 0").replace("account 1", "account 0"))
    == lacks_percent
  expect complaint(slip.replace(". 1", ". 0")) == "line 10: this account gives no square any chance"
  expect complaint(slip.replace(". 1", ". 1,5"))
    == `line 11: "1,5" isn't a number such as 3, 3/4, 0.75 or 75%`
}

// An account of a bay of four squares. A share of none is written as a dot.
data Typed { weight: Number, shares: [Number?; 4] }
  where shares.any(share => share is some(number) and number.top > 0)

type TypedAccounts = List<Typed> where it.size <= 3 and it.any(account => account.weight.top > 0)

test "accounts are refused just when a % may be missing, at the first number that lacks it" (
  accounts: TypedAccounts,
) {
  var lines: List<Text> = ["dives 1", "detection", "1 50%", "1.0 100%", "empty A1@1+B1@5%"]
  var slips = List<Text>()
  for at, account in accounts {
    lines.push("account {account.weight.text} Story {at}, 90%")
    if account.weight.is_bare() and accounts.any(other => other.weight.is_percentage()) {
      slips.push(
        "line {lines.size}: \"{account.weight.text}\" has no %, but another weight has one"
      )
    }

    has_percentage = account.shares.any(share => share is some(number) and number.is_percentage())
    for row in account.shares.chunks(2) {
      lines.push(row.map(share => share?.text else ".").join(" "))
      for share in row {
        if has_percentage and share is some(number) and number.is_bare() {
          other = "another number in this account's rows"
          slips.push("line {lines.size}: \"{number.text}\" has no %, but {other} has one")
        }
      }
    }
  }

  expect complaint(lines.join("\n")) == (slips.first() else "none")
}

// Each way to fill some of a row's three cells in a spreadsheet.
const fillings: List<List<Int>> = [[0], [1], [2], [0, 1], [0, 2], [1, 2], [0, 1, 2]]

// A sheet lists each row's filled cells. If they aren't the ones that are filled above, some number
// would end up in the wrong column.
fn complaint_about_sheet(sheet: [List<Int>], first_line: Int, lines_per_row: Int) -> Text {
  at = sheet.find_where(row => row != sheet[0]) else return "none"
  (row, above) = (sheet[at], sheet[at - 1])
  reason = if row.first_items(above.size) == above.first_items(row.size) {
    "this row has {row.size.with_noun("number", "numbers")}, but the bay's rows have {above.size}"
  } else {
    "this row's tabs don't match those of the row above; "
      + `write "." in a blank cell, or line rows up with spaces`
  }

  "line {first_line + at * lines_per_row}: {reason}"
}

test "a pasted sheet is read just when every row has the same cells filled" {
  is_account = each(false, true)
  padding = each("", " \u{a0}")
  ending = each("\n", "\t# a\t1\n\t\t\n")
  for top in fillings {
    for middle in fillings {
      for bottom in fillings {
        sheet = [top, middle, bottom]
        var pasted = ""
        for at, row in sheet {
          number = if at == 1 { "." } else { "1/{at + 1}" }
          cells = List.filled_by(3 + at, cell => if row.has(cell) { number } else { "" })
          pasted.add(cells.map(cell => padding.repeat(at) + cell).join("\t") + ending)
        }

        typed = ["1/1 ", ". ", "1/3 "].map(cell => "{cell.repeat(top.size)}\n").join("")
        (chances, shares) = if is_account { (typed, pasted) } else { (pasted, typed) }
        file = "dives 1\ndetection\n{chances}account 1 Log\n{shares}"
        expected = complaint_about_sheet(sheet, if is_account { 7 } else { 3 }, ending.count("\n"))
        expect complaint(file) == expected
        if expected == "none" { expect parse(file) == parse(file.replace(pasted, typed)) }
      }
    }
  }
}

test "rows that were lined up by hand with uneven tabs are refused" {
  expect complaint_after_edit(" ", "\u{a0}\t").starts_with("line 4: this row's tabs")
}

test "a tab isn't matched by a space in the next row" {
  rows = each("1\t1\n1 1", "1 1\n1\t1", "\t1 1\n 1\t1")
  expect complaint("dives 1\ndetection\n{rows}").starts_with("line 4: this row's tabs")
}

test "a Greek name is the same name in capitals" {
  expect complaint_after_edit("The log", "Ο ΣΦΟΥΓΓΑΡΑΣ #2")
    == `line 10: there's already an account named "Ο ΣΦΟΥΓΓΑΡΑΣ #2"`
}

// Parts of a name, as people write them in each case.
table Letters | small: Str | capital: Str {
  plain       | "ρ"        | "Ρ"
  final_sigma | "ς"        | "Σ"
  accented    | "έ"        | "Ε"
  initial     | "ό"        | "Ό"
  typed_apart | "η\u{301}" | "Η"
  two_vowels  | "άι"       | "ΑΪ"
  two_marks   | "ΰ"        | "Ϋ"
  polytonic   | "ὧ"        | "Ω"
  latin       | "e"        | "E"
  french      | "é"        | "É"
}

type Name = List<Letters> where 1 <= it.size <= 3

test "two accounts clash just when their names have the same letters" (one: Name, other: Name) {
  for second in [one, other] {
    small = one.map(letters => letters.small).join("")
    capital = second.map(letters => letters.capital).join("")
    expected = if second == one {
      "line 13: there's already an account named \"{capital}\""
    } else {
      "none"
    }

    expect complaint_after_edit("The log", "{small}\n1 1\n1 1\naccount 1 {capital}") == expected
  }
}

test "the rest of a weight isn't taken for the start of a name" {
  expect complaint_after_edit("1 The log", "50 % The log")
    == `line 10: a weight has no spaces, and a name can't begin with "%"`
  expect complaint_after_edit("1 The log", "1 1/2 The log")
    == `line 10: a weight has no spaces, and a name can't begin with "1/2"`
}

type Digits = Int where 1 <= it <= 9999

test "a number that's split by a space is refused, wherever it is" (a: Digits, b: Digits) {
  var splits: List<Text> = ["{a} {a}/{b}", "{a} ½", "{a} / {b}"]
  for number in ["{a}/{b}", "{a}.{b}", "{a}%", "{a}.{b}%"] {
    for at in 1..number.size {
      // Digits alone may start a name, as in "account 2 1907 survey", unless there are three.
      if number[at..].to_u64() is none or number[at..].size == 3 {
        splits.push("{number[..at]} {number[at..]}")
      }
    }
  }

  for split in splits {
    expect parse(valid.replace("0.25", split)) fails Mistake { .. }
    expect parse(valid.replace(". 1", ". {split}")) fails Mistake { .. }
    expect parse(valid.replace("dives 3", "dives {split}")) fails Mistake { .. }
    expect parse(valid.replace("account 1", "account {split}")) fails Mistake { .. }
  }
}

type Thousands = Int where 1000 <= it <= 999_999_999_999

test "a number with its thousands spaced is refused, wherever it is" (number: Thousands) {
  for space in [" ", "\t", "\u{a0}", "\u{2009}", "\u{202f}"] {
    for rest in ["", ".5", "/3", "%"] {
      spaced = number.with_commas().replace(",", space) + rest
      expect parse(valid.replace(". 1", ". {spaced}")) fails Mistake { line: some(11), .. }
      expect parse(valid.replace("dives 3", "dives {spaced}")) fails Mistake { line: some(1), .. }
      word = unicode.words(spaced)[1]
      expect complaint_after_edit("account 1", "account {spaced}")
        == "line 10: a weight has no spaces, and a name can't begin with \"{word}\""
    }
  }
}

test "a name may begin with any number of digits but three" {
  digits = each("000000", "480123").first_bytes(each(1..=6))
  refusal = "line 10: a weight has no spaces, and a name can't begin with \"{digits}\""
  expect complaint_after_edit("The log", digits + each("", " BC wreck"))
    == if digits.size == 3 { refusal } else { "none" }
  for name in ["{digits}BC", "#{digits}", "Wreck {digits}"] {
    expect complaint_after_edit("The log", name) == "none"
  }
}

test "a name may begin with a year, a date or an ordinal" {
  name = each("1907 survey", "1907", "12/5/1907 log", "12.5.1907", "2nd mate", "1. Diver")
  read = parse(valid.replace("The log", name))
  expect read.accounts[1].name == name
  expect odds_text(read.weights) == "3/4 1/4"
}

test "a wrong square is refused" {
  expect complaint_after_edit("b1", "C1") == `line 13: "C1" isn't a square from A1 to B2`
  expect complaint_after_edit("A2", "Β2")
    == `line 14: "Β2" isn't a square from A1 to B2, in Latin letters`
  expect complaint_after_edit("b1", "") == `line 13: "closed" needs a square, as in "closed A1"`
}

test "closed takes only plain squares, and a wrong dive names its line" {
  word = each("A1+B1", "B1@1")
  expect complaint_after_edit("b1", word) == "line 13: \"{word}\" isn't a square from A1 to B2"
  expect complaint_after_edit("A2", "A2+a2") == `line 14: "A2+a2" names a square twice`
}

test "promised takes its squares as closed does, with the same refusals" {
  expect parse("promised b2 A1  # to the mayor\n{valid}\npromised B2").ever_promised == [3, 0, 3]
  wrong = each("", "C1", "A1 A3", "Β2", "A1+B1", "B1@1", "A1\n1 2")
  expect complaint_after_edit("b1", wrong) != "none"
  expect complaint_after_edit("closed b1", "promised {wrong}")
    == complaint_after_edit("b1", wrong).replace("closed", "promised")
}

test dive_complaint {
  "c1"        => `"c1" isn't a square from A1 to B2`
  "a1+c1@0"   => `in "a1+c1@0", "c1" isn't a square from A1 to B2`
  "A1+Β2"     => `in "A1+Β2", "Β2" isn't a square from A1 to B2, in Latin letters`
  "a1+"       => `in "a1+", "" isn't a square from A1 to B2`
  "a1@0,5"    => `in "a1@0,5", "0,5" isn't a number such as 3, 3/4, 0.75 or 75%`
  "A1+b1@30"  => `in "A1+b1@30", the chance for B1 is over 1; for a percentage, add %`
  "B2+b2@1/2" => `"B2+b2@1/2" names a square twice`
}

test "every kind of wrong dive is refused, and quoted whole" {
  twice = "A1+A1 a1+B1+A01 A1@0+A1@0"
  empty_part = "+ +A1 A1++B1 A1@1+ @ @1 A1+@1"
  bad_chance = "A1@ A1@+B1 A1@. A1@% A1@-1 A1@+1 A1@1/0 A1@½ A1@1@1 A1@@1 A1@B1 A1@1#"
  too_high = "A1@2 A1@100.1% A1@4/3 A1@1.00000000000000000000000001"
  for word in each(twice, empty_part, bad_chance, too_high).words() {
    expect dive_complaint(word).contains("\"{word}\"")
  }
}

test "a damaged file is read or refused, and never panics" (position: u16, new_char: Char?) {
  var chars = valid.char_list()
  at = Int(position) % chars.size
  if new_char is some(replacement) { chars[at] = replacement } else { chars.truncate(at) }
  _ = parse(chars.map(c => "{c}").join("")).outlook() catch _ { return }
}

test "empty dives are added on a line of their own, which ends as the others do" {
  bay = Grid { columns: 2, rows: 2 }
  expect with_empty_dives(each("a\n# b", "a\n# b\n"), bay, dives_of("B2 A1", bay))
    == "a\n# b\nempty B2 A1\n"
  expect with_empty_dives("a\r\nb", bay, dives_of("B1")) == "a\r\nb\r\nempty B1\r\n"
  expect with_empty_dives(each("a\rb", "a\rb\r"), bay, dives_of("B1")) == "a\rb\rempty B1\r"
}

fn dive_of(drawn_parts: [DrawnPart]) -> Dive {
  parts = drawn_parts.map(part => Part {
    square: part.square,
    chance: part.chance.map(own => fractions("{own.top}/{own.bottom}")[0].reduced()),
  })

  Dive.of_parts(parts) else panic("a drawn dive has no square twice")
}

test "a drawn file reads back as the same search with just the new dives" (
  draw: Draw,
  new_dives: NewDives,
  is_wide: Bool,
) {
  drawn = if is_wide { draw.case_in(30, 2) } else { draw.case() }
  text = Case { ..drawn, left: drawn.left + new_dives.size }.file()
  before = parse(text)
  expect before.empty_dives == drawn.dives.map(parts => dive_of(parts))
  dives = new_dives.map(added => dive_of(added.fitted(drawn.seabeds.size)))

  expected = Search { ..before, empty_dives: before.empty_dives + dives }
  expect parse(with_empty_dives(text, before.bay, dives)) == expected

  // The same goes for entering them one at a time.
  var longer = copy text
  for made in dives { longer = with_empty_dives(longer, before.bay, [made]) }
  expect parse(longer) == expected
}
