// Generated searches, and the files in which people might enter them. Nothing here calls the
// program, so that tests can hold it against these.

// A number as it's written, and what it means. Many are equal, so that odds often tie.
pub table Number | text: Str | top: Int | bottom: Int {
  half           | "1/2"     | 1        | 2
  one            | "1"       | 1        | 1
  zero           | "0"       | 0        | 1
  zero_percent   | "0%"      | 0        | 1
  zero_fraction  | "0/3"     | 0        | 1
  one_as_percent | "100%"    | 1        | 1
  one_decimal    | "1.0"     | 1        | 1
  one_fraction   | "3/3"     | 1        | 1
  half_decimal   | "0.5"     | 1        | 2
  half_places    | ".50"     | 1        | 2
  half_percent   | "50%"     | 1        | 2
  third          | "2/6"     | 1        | 3
  three_quarters | "0.75"    | 3        | 4
  five_sevenths  | "5/7"     | 5        | 7
  sixteenth      | "6.25%"   | 1        | 16
  rare           | "0.0005"  | 1        | 2000
  almost         | "99.95%"  | 1999     | 2000
  two            | "2"       | 2        | 1
  three          | "03"      | 3        | 1
  two_and_a_half | "250%"    | 5        | 2
  many           | "1999"    | 1999     | 1
}

pub fn Number.is_percentage(self) -> Bool { @text.has('%') }

// Beside a percentage, this looks like one that has lost its sign.
pub fn Number.is_bare(self) -> Bool { not @is_percentage() and @top >= @bottom }

// A file can't have a bare number beside a percentage, so one kind is then written another way.
type Spelling = as_drawn | with_percentages | without_percentages

// Every spelling has the same value.
fn Number.spelled(self, spelling: Spelling) -> Text {
  match spelling {
    :with_percentages if @is_bare() => "{100 * @top / @bottom}%"
    :without_percentages if @is_percentage() => "{@top}/{@bottom}"
    else => copy @text
  }
}

pub type Chance = Number where it.top <= it.bottom
pub type Side = Int where 1 <= it <= 30
type Columns = Int where 1 <= it <= 4
type Rows = Int where 1 <= it <= 3
pub type DivesLeft = Int where 0 <= it <= 4

// A square of a bay of any size, which wraps around if the bay is smaller.
pub type Pick = Int where 0 <= it < 60

pub data Seabed { chance: Chance, is_closed: Bool }

// A dive's way through one square, with its own chance there if one was entered.
pub data DrawnPart { square: Pick, chance: Chance? = none }
type DrawnParts = List<DrawnPart> where 1 <= it.size <= 3
pub type DrawnDive = plain(Pick) | detailed(DrawnParts)

// Dives to add to a search that may have some already.
pub type NewDives = List<DrawnDive> where 1 <= it.size <= 5

// Fits the dive to a bay, leaving out any part that would come back to a square.
pub fn DrawnDive.fitted(self, square_count: Int) -> List<DrawnPart> {
  drawn: List<DrawnPart> = match self {
    :plain(square) => [DrawnPart { square }]
    :detailed(parts) => parts
  }

  var fitted = List<DrawnPart>()
  for part in drawn {
    square = part.square % square_count
    if fitted.all(other => other.square != square) { fitted.push(DrawnPart { ..part, square }) }
  }

  fitted
}

// If an account's shares of the bay are all zero, its `favorite` square gets one.
data DrawnAccount { weight: Number, shares: [Number; 12], favorite: Pick }

// All that Unicode says must end a line.
pub table LineEnd | text: Str {
  line_feed       | "\n"
  crlf            | "\r\n"
  carriage_return | "\r"
  vertical_tab    | "\u{b}"
  form_feed       | "\u{c}"
  next_line       | "\u{85}"
  line_separator  | "\u{2028}"
  paragraph       | "\u{2029}"
}

// A file's lines end with each of these in turn.
pub type LineEnds = List<LineEnd> where 1 <= it.size <= 3

// What a file may end with, after its last entry.
table Ending       | text: Str {
  newline          | "\n"
  nothing          | ""
  blank_lines      | "\n\n  "
  comment          | "\n# empty A1"
  trailing_comment | " # for now"
  carriage_return  | "\r"
}

// Ways to write a file that don't change what it says.
pub data Style {
  first_entry: Pick,
  line_ends: LineEnds,
  has_byte_order_mark: Bool,
  has_tabs: Bool,
  has_dots: Bool,
  prefers_percentages: Bool,
  has_lower_case: Bool,
  has_line_per_square: Bool,
  ending: Ending,
}

// What's generated. Its lists are repeated or cut to fit the bay.
pub data Draw {
  columns: Columns,
  rows: Rows,
  seabeds: [Seabed; 12],
  first: DrawnAccount,
  others: [DrawnAccount?; 3],
  dives: [DrawnDive?; 6],
  promised: [Pick?; 6],
  left: DivesLeft,
  style: Style,
}

// An account that has been fitted to its bay, with a share for each square.
pub data CaseAccount { name: Text, weight: Number, shares: List<Number> }

// A valid search, though its dives may be a contradiction. Squares are in reading order.
pub data Case {
  columns: Int,
  rows: Int,
  seabeds: List<Seabed>,
  accounts: List<CaseAccount>,
  dives: List<List<DrawnPart>>,
  promised: List<Int>,  // in any order, and perhaps repeated
  left: Int,
  style: Style,
}

// These are in no alphabetical order, and one looks like a keyword and a comment.
const account_names: List<Text> = ["The diver", "empty A1 #2", "Amphorae", "Log"]

pub fn Draw.case(self) -> Case { @case_in(@columns, @rows) }

pub fn Draw.case_in(self, columns: Side, rows: Side) -> Case {
  count = columns * rows
  var accounts = List<CaseAccount>()
  for number, account in [@first] + @others.filter_map(other => other) {
    var shares = List.filled_by(count, square => account.shares[square % 12])
    if shares.all(share => share.top == 0) { shares[account.favorite % count] = :one }
    accounts.push(CaseAccount { name: account_names[number], weight: account.weight, shares })
  }

  if accounts.all(account => account.weight.top == 0) { accounts[0].weight = :one }
  Case {
    columns,
    rows,
    seabeds: List.filled_by(count, square => @seabeds[square % 12]),
    accounts,
    dives: @dives.filter_map(dive => dive).map(dive => dive.fitted(count)),
    promised: @promised.filter_map(pick => pick).map(pick => pick % count),
    left: @left,
    style: @style,
  }
}

const letters: List<Text> =
  "A B C D E F G H I J K L M N O P Q R S T U V W X Y Z AA AB AC AD".words().map(word => copy word)

pub fn column_letters(column: Int) -> Text { letters[column] }

pub fn Case.name(self, square: Int) -> Text {
  "{letters[square % @columns]}{square / @columns + 1}"
}

// The name as the person who wrote this file would type it.
fn Case.typed(self, square: Int) -> Text {
  if @style.has_lower_case { @name(square).lower_ascii() } else { @name(square) }
}

pub fn Case.typed_dive(self, parts: [DrawnPart]) -> Text {
  parts
    .map(part => @typed(part.square) + (part.chance.map(chance => "@{chance.text}") else ""))
    .join("+")
}

pub fn Case.file(self) -> Text {
  closed = List.filled_by(@seabeds.size, at => at).filter(square => @seabeds[square].is_closed)
  weight_spelling = @spelling_for(@accounts.map(account => account.weight))
  accounts = @accounts.map(account => {
    rows = @rows_of(account.shares, @spelling_for(account.shares))
    "account {account.weight.spelled(weight_spelling)} {account.name}\n{rows}"
  })

  chances: List<Number> = @seabeds.map(seabed => seabed.chance)
  var entries: List<Text> = [
    "dives {@dives.size + @left}",
    "detection\n{@rows_of(chances, :as_drawn)}",
    accounts.join("\n\n"),
  ]
  if closed.size > 0 {
    entries.push(@lines_of("closed", closed.map(square => @typed(square))))
  }

  if @promised.size > 0 {
    entries.push(@lines_of("promised", @promised.map(square => @typed(square))))
  }

  if @dives.size > 0 {
    entries.push(@lines_of("empty", @dives.map(parts => @typed_dive(parts))))
  }

  first = @style.first_entry % entries.size
  var text = (entries[first..] + entries[..first]).join("\n") + @style.ending.text
  if @style.has_tabs { text = text.replace(" ", "\t") }
  text = with_line_ends(text, @style.line_ends)
  if @style.has_byte_order_mark { "\u{feff}{text}" } else { text }
}

fn with_line_ends(text: Str, ends: LineEnds) -> Text {
  var joined = ""
  for number, line in text.split('\n').list() {
    if number > 0 { joined.add(ends[number % ends.size].text) }
    joined.add(line)
  }

  joined
}

// Chooses how to write the weights, or one account's numbers.
fn Case.spelling_for(self, numbers: [Number]) -> Spelling {
  is_mixed =
    numbers.any(number => number.is_percentage()) and numbers.any(number => number.is_bare())
  if not is_mixed { return :as_drawn }
  if @style.prefers_percentages { :with_percentages } else { :without_percentages }
}

fn Case.rows_of(self, numbers: [Number], spelling: Spelling) -> Text {
  words: List<Text> = numbers.map(number => {
    if @style.has_dots and number.top == 0 { "." } else { number.spelled(spelling) }
  })

  words.chunks(@columns).map(row => "  {row.join(" ")}").join("\n")
}

fn Case.lines_of(self, keyword: Str, words: [Text]) -> Text {
  separator = if @style.has_line_per_square { "\n{keyword} " } else { " " }
  "{keyword} {words.join(separator)}"
}
