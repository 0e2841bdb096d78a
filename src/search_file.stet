// Reads the text file in which the expedition enters its search. README.md has the format.
import unicode
import ./detection { Detection }
import ./dive { Dive, Part }
import ./fraction { Fraction }
import ./grid { Grid }
import ./odds { Odds }
import ./search { Account, Search }

// A mistake in what was entered. It has no line if the file as a whole is at fault.
pub data Mistake { line: Int?, message: Text }

pub Mistake is Shown {
  fn text(self) -> Text {
    if @line is some(line) { "line {line}: {@message}" } else { @message }
  }
}

// A line that isn't blank, with the rows of numbers that follow it.
data Entry { line: Int, keyword: Str, words: List<Str>, rows: List<Row> = [] }
data Row { line: Int, words: List<Word> }

// `tabs_before` counts all the tabs between the start of the line and this word.
data Word { text: Str, tabs_before: Int }

// A weight or a number in a row, with where and how it was written.
data Number { line: Int, word: Str, value: Fraction }

const keywords: List<Text> = ["dives", "detection", "account", "closed", "empty", "promised"]

// All the ways that Unicode has to end a line. CR LF is just one, so it comes before its halves.
const line_ends: List<Text> = [
  "\r\n",
  "\n",
  "\r",
  "\u{b}",
  "\u{c}",
  "\u{85}",
  "\u{2028}",
  "\u{2029}",
]

fn mistake(line: Int?, take message: Text) -> Mistake { Mistake { line, message } }

pub fn parse(text: Str) -> Search {
  lines = lines_of(text)
  entries = split_entries(lines)
  total_dives = parse_total_dives(only_entry(entries, "dives"))
  (bay, sight) = parse_detection(only_entry(entries, "detection"))
  (accounts, weights) = parse_accounts(entries, bay)
  closed = parse_words(entries, "closed", (line, word) => parse_square(line, word, bay))
  ever_promised = parse_words(entries, "promised", (line, word) => parse_square(line, word, bay))
  empty_dives = parse_words(entries, "empty", (line, word) => parse_dive(line, word, bay))
  if empty_dives.size > total_dives {
    limit = "the \"dives\" line allows {total_dives}"
    fail mistake(none, "the empty dives come to {empty_dives.size}, but {limit}")
  }

  Search { bay, sight, accounts, weights, closed, ever_promised, empty_dives, total_dives }
}

// Returns the file with one more line, for these empty dives.
pub fn with_empty_dives(text: Str, bay: Grid, dives: [Dive]) -> Text {
  claim result.starts_with(text)

  newline = line_ends.first_where(end => text.contains(end)) else "\n"
  var longer = copy text
  if not text.ends_with("\n") and not text.ends_with(newline) { longer.add(newline) }
  longer.add("empty {dives.map(made => made.text(bay)).join(" ")}{newline}")
  longer
}

fn split_entries(lines: [Text]) -> List<Entry> {
  var entries = List<Entry>()
  for index, content in lines {
    line = index + 1
    words = words_of(content)
    first = words.first()?.text else continue
    if keywords.has(first) {
      entries.push(Entry { line, keyword: first, words: words[1..].map(word => word.text) })
    } else if first.chars.any(c => unicode.is_letter(c)) and not first[0].is_digit() {
      fail mistake(line, "\"{first}\" isn't one of {keywords.join(", ")}")
    } else if edit entries.last() is some(entry) and entry.keyword is "detection" | "account" {
      entry.rows.push(Row { line, words })
    } else {
      fail mistake(line, "a row of numbers belongs under \"detection\" or \"account\"")
    }
  }

  entries
}

// `lines` alone knows only LF and CR LF, and would let a comment run on over the other line ends.
fn lines_of(text: Str) -> List<Text> {
  var plain = copy text
  for end in line_ends { plain = plain.replace(end, "\n") }

  plain.lines().map(line => copy line)
}

// A # begins a comment, except in the name of an account, which may well be "Diver #2".
fn words_of(line: Str) -> List<Word> {
  is_account = unicode.words(line).first() == "account"
  content = if is_account { line } else { line.cut('#').0 }
  var words = List<Word>()
  for tabs_before, cell in content.split('\t').list() {
    for text in unicode.words(cell) { words.push(Word { text, tabs_before }) }
  }

  words
}

fn only_entry(entries: [Entry], keyword: Str) -> Entry {
  match entries.filter(entry => entry.keyword == keyword) {
    [] => fail mistake(none, "there's no \"{keyword}\" line")
    [entry] => entry
    [_, second, ..] => fail mistake(second.line, "this is a second \"{keyword}\" line")
  }
}

fn parse_total_dives(entry: Entry) -> Size {
  if entry.words is [word] and word.to_int() is some(number) and Size.of(number) is some(total) {
    return total
  }

  fail mistake(entry.line, "\"dives\" needs one whole number, as in \"dives 6\"")
}

// The detection's rows also give the size of the bay.
fn parse_detection(entry: Entry) -> (Grid, Detection) {
  if entry.words.size > 0 or entry.rows.is_empty() {
    fail mistake(entry.line, "\"detection\" needs its rows of chances on the lines below it")
  }

  bay = Grid { columns: entry.rows[0].words.size, rows: entry.rows.size }
  chances = parse_rows(entry, bay)
  if chances.find_where(chance => not chance.value.is_at_most_one()) is some(square) {
    fail over_one(chances[square].line, bay, square)
  }

  (bay, Detection(values_of(chances)))
}

// An account that has no mistake, unless it's a forgotten % in its weight or its rows.
data EnteredAccount { account: Account, weight: Number, slip_in_rows: Number? }

fn parse_accounts(entries: [Entry], bay: Grid) -> (List<Account>, Odds) {
  var entered = List<EnteredAccount>(), names = Set<Text>()
  for entry in entries {
    if entry.keyword == "account" { entered.push(parse_account(entry, bay, edit names)) }
  }

  check_percent_signs(entered)
  weights = Odds.of_weights(entered.map(each => each.weight.value))
    else fail mistake(none, "there's no account with a weight above zero")
  var accounts = List<Account>()
  for each in take entered { accounts.push(each.account) }

  (accounts, weights)
}

// `names` has the keys of the earlier accounts' names, and gains this one's.
fn parse_account(entry: Entry, bay: Grid, edit names: Set<Text>) -> EnteredAccount {
  if entry.words.size < 2 {
    fail mistake(entry.line, "\"account\" needs a weight and a name, as in \"account 3 The log\"")
  }

  (first, second) = (entry.words[0], entry.words[1])
  weight = Number { line: entry.line, word: first, value: parse_number(entry.line, first) }
  if could_end_a_number(second) {
    fail mistake(entry.line, "a weight has no spaces, and a name can't begin with \"{second}\"")
  }

  name = entry.words[1..].join(" ")
  if not names.add(name_key(name)) {
    fail mistake(entry.line, "there's already an account named \"{name}\"")
  }

  shares = parse_rows(entry, bay)
  slip_in_rows = first_missing_percent(shares)
  spread = Odds.of_weights(values_of(shares))
    else fail mistake(entry.line, "this account gives no square any chance")
  EnteredAccount { account: Account { name, spread }, weight, slip_in_rows }
}

// Weights are relative, and so are one account's numbers, so a 40 would dwarf a 60% beside it. The
// weight that has the % may come later, so this waits until every account has been read. It then
// names the first such number in the file.
fn check_percent_signs(accounts: [EnteredAccount]) {
  has_percent_weight = accounts.any(account => account.weight.is_percentage())
  for account in accounts {
    if has_percent_weight and account.weight.is_bare() {
      fail lacks_percent(account.weight, "weight")
    }

    if account.slip_in_rows is some(share) {
      fail lacks_percent(share, "number in this account's rows")
    }
  }
}

fn first_missing_percent(numbers: [Number]) -> Number? {
  if not numbers.any(number => number.is_percentage()) { return none }
  numbers.first_where(number => number.is_bare())
}

fn Number.is_percentage(self) -> Bool { @word.ends_with("%") }

// It's 1 or more and has no %, so beside a percentage it looks like one that has lost its sign.
fn Number.is_bare(self) -> Bool { not @is_percentage() and not @value.is_below(Fraction.one()) }

fn lacks_percent(number: Number, other: Str) -> Mistake {
  mistake(number.line, "\"{number.word}\" has no %, but another {other} has one")
}

// Greek drops its accents in capitals, so to ignore case is to ignore those too.
fn name_key(name: Str) -> Text {
  var key = "", follows_greek = false
  for c in unicode.nfd(unicode.name_key(name)).chars {
    if follows_greek and unicode.category(c) is :nonspacing_mark { continue }
    follows_greek = unicode.script(c) is :greek
    key.push_char(c)
  }

  key
}

// The word after a weight would begin the name, unless it looks like the rest of that weight.
fn could_end_a_number(word: Str) -> Bool {
  plain = unicode.nfkc(word).replace("\u{2044}", "/")  // This spells ½ as 1/2.
  begins_with_sign(plain) or is_fraction_decimal_or_percentage(plain) or is_three_digits(word)
}

// This is so of the second word in "30 %" or "1 / 2".
fn begins_with_sign(word: Str) -> Bool { word.starts_with("%") or word.starts_with("/") }

// This is so of the second word in "1 1/2" or "1 .5".
fn is_fraction_decimal_or_percentage(word: Str) -> Bool {
  Fraction.parse(word) is not none and not word.bytes.all(byte => byte.is_digit())
}

// Three digits, in any script, may be a group of thousands, as in "1 000". A whole number of any
// other length is taken to begin a name, as in "2 1907 survey".
fn is_three_digits(word: Str) -> Bool {
  word.char_count() == 3 and word.chars.all(c => unicode.is_digit(c))
}

// Returns a number for each square of the bay.
fn parse_rows(entry: Entry, bay: Grid) -> List<Number> {
  if entry.rows.size != bay.rows {
    found = entry.rows.size.with_noun("row", "rows")
    fail mistake(entry.line, "this has {found}, but the bay has {bay.rows}")
  }

  var numbers = List<Number>()
  for at, row in entry.rows {
    if at > 0 { check_tabs(row, entry.rows[at - 1]) }
    if row.words.size != bay.columns {
      found = row.words.size.with_noun("number", "numbers")
      fail mistake(row.line, "this row has {found}, but the bay's rows have {bay.columns}")
    }

    for word in row.words {
      value = parse_number(row.line, if word.text == "." { "0" } else { word.text })
      numbers.push(Number { line: row.line, word: word.text, value })
    }
  }

  numbers
}

fn values_of(take numbers: List<Number>) -> List<Fraction> {
  var values = List<Fraction>()
  for number in take numbers { values.push(number.value) }

  values
}

// A spreadsheet's blank cell leaves only a tab, and would move the numbers after it to the left.
fn check_tabs(row: Row, above: Row) {
  for at in 0..min(row.words.size, above.words.size) {
    if row.words[at].tabs_before != above.words[at].tabs_before {
      advice = `write "." in a blank cell, or line rows up with spaces`
      fail mistake(row.line, "this row's tabs don't match those of the row above; {advice}")
    }
  }
}

fn parse_number(line: Int?, word: Str) -> Fraction {
  Fraction.parse(word)
    else fail mistake(line, "\"{word}\" isn't a number such as 3, 3/4, 0.75 or 75%")
}

// Reads each word of all the lines with this keyword. `parse_word` gets its line number too.
fn parse_words<T>(
  entries: [Entry],
  keyword: Str,
  parse_word: fn(Int, Str) -> T fails Mistake,
) -> List<T> {
  var items = List<T>()
  for entry in entries {
    if entry.keyword != keyword { continue }
    if entry.words.is_empty() {
      fail mistake(entry.line, "\"{keyword}\" needs a square, as in \"{keyword} A1\"")
    }

    for word in entry.words { items.push(parse_word(entry.line, word)) }
  }

  items
}

// Reads a word such as "B2" or "b1@25%+B2". A mistake quotes all of it.
pub fn parse_dive(line: Int?, word: Str, bay: Grid) -> Dive {
  parts = word.split('+').map(text => parse_part(line, text, bay)) catch e {
    // A plain square is the whole word, so its mistake quotes that already.
    is_plain_square = not word.has('+') and not word.has('@')
    fail if is_plain_square { e } else { mistake(line, "in \"{word}\", {e.message}") }
  }

  Dive.of_parts(parts) else fail mistake(line, "\"{word}\" names a square twice")
}

fn parse_part(line: Int?, text: Str, bay: Grid) -> Part {
  (name, after) = text.cut('@')
  square = parse_square(line, name, bay)
  number = after else return Part { square }
  chance = parse_number(line, number).reduced()
  if not chance.is_at_most_one() { fail over_one(line, bay, square) }
  Part { square, chance }
}

fn over_one(line: Int?, bay: Grid, square: Size) -> Mistake {
  mistake(line, "the chance for {bay.name(square)} is over 1; for a percentage, add %")
}

fn parse_square(line: Int?, name: Str, bay: Grid) -> Size {
  if bay.find(name) is some(square) { return square }

  // The Greek capitals Α and Β look just like the Latin ones.
  hint = if name.is_ascii() { "" } else { ", in Latin letters" }
  last = bay.name(bay.square_count() - 1)
  fail mistake(line, "\"{name}\" isn't a square from A1 to {last}{hint}")
}
