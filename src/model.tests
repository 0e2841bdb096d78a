// Compares the printed reports with a slow model that's written from the spec's words. The model
// applies Bayes' rule one dive at a time and tries every allocation, with fractions of its own.
import big { Nat }
import ./drawn { Case, Draw, DrawnPart, Number, Pick, Seabed }
import ./report
import ./search { Contradiction }
import ./search_file

data Ratio { top: Nat, bottom: Nat }

fn lowest(top: Nat, bottom: Nat) -> Ratio {
  divisor = top.gcd(bottom)
  Ratio {
    top: (top.div_rem(divisor) else panic("a bottom of zero")).quotient,
    bottom: (bottom.div_rem(divisor) else panic("a bottom of zero")).quotient,
  }
}

fn ratio(top: Int, bottom: Int) -> Ratio {
  lowest(Nat.from_u64(u64(top)), Nat.from_u64(u64(bottom)))
}

fn Ratio.times(self, other: Ratio) -> Ratio {
  lowest(@top.mul(other.top), @bottom.mul(other.bottom))
}

fn Ratio.over(self, other: Ratio) -> Ratio {
  lowest(@top.mul(other.bottom), @bottom.mul(other.top))
}

fn Ratio.is_above(self, other: Ratio) -> Bool {
  @top.mul(other.bottom).compare(other.top.mul(@bottom)) > 0
}

fn Ratio.written(self) -> Text { "{@top}/{@bottom}".trim_suffix("/1") }

fn Ratio.percent(self) -> Text {
  if self == ratio(0, 1) { return "0%" }
  if self == ratio(1, 1) { return "100%" }
  halves =
    @top.mul(Nat.from_u64(2000)).div_rem(@bottom)?.quotient.to_u64() else panic("not a chance")
  tenths = (halves + 1) / 2
  if tenths == 0 { return "<0.1%" }
  if tenths == 1000 { return ">99.9%" }
  "{tenths / 10}.{tenths % 10}%"
}

fn Ratio.plus(self, other: Ratio) -> Ratio {
  lowest(@top.mul(other.bottom).add(other.top.mul(@bottom)), @bottom.mul(other.bottom))
}

fn Ratio.complement(self) -> Ratio {
  lowest(@bottom.checked_sub(@top) else panic("a chance over one"), @bottom)
}

fn sum_of(ratios: [Ratio]) -> Ratio {
  var sum = ratio(0, 1)
  for item in ratios { sum = sum.plus(item) }
  sum
}

fn value_of(number: Number) -> Ratio { ratio(number.top, number.bottom) }

fn shares_of(numbers: [Number]) -> List<Ratio> {
  total = sum_of(numbers.map(number => value_of(number)))
  numbers.map(number => value_of(number).over(total))
}

fn first_standings(case: Case) -> List<Ratio> {
  shares_of(case.accounts.map(account => account.weight))
}

fn chance_of(case: Case, part: DrawnPart) -> Ratio {
  value_of(part.chance else case.seabeds[part.square].chance)
}

// Returns the chance of each account and square together, or none if the dives are impossible.
fn joint_odds(case: Case) -> List<List<Ratio>>? {
  var odds = List<List<Ratio>>()
  for number, weight in first_standings(case) {
    odds.push(shares_of(case.accounts[number].shares).map(share => weight.times(share)))
  }

  for parts in case.dives {
    for edit row in odds {
      for part in parts {
        row[part.square] = row[part.square].times(chance_of(case, part).complement())
      }
    }

    odds = try scaled_to_one(odds)
  }

  odds
}

fn scaled_to_one(rows: [List<Ratio>]) -> List<List<Ratio>>? {
  total = sum_of(rows.map(row => sum_of(row)))
  if total.top.is_zero() { return none }
  rows.map(row => row.map(cell => cell.over(total)))
}

fn success(case: Case, map: [Ratio], square: Int, dives: Int) -> Ratio {
  var missed = ratio(1, 1)
  for _ in 0..dives {
    missed = missed.times(value_of(case.seabeds[square].chance).complement())
  }

  map[square].times(missed.complement())
}

fn is_still_promised(case: Case, square: Int) -> Bool {
  visits = case.dives.flat_map(parts => parts.filter(part => part.square == square))
  case.promised.has(square) and visits.all(part => part.chance?.top == 0)
}

// `dives` has the square of each dive, in reading order. `kept` counts the promises that they keep.
data Allocation { dives: List<Int>, kept: Int, chance: Ratio }

// Promises come first. Of two that are then equally likely to succeed, the better has fewer dives,
// or else earlier squares.
fn Allocation.is_better_than(self, other: Allocation) -> Bool {
  if @kept != other.kept { return @kept > other.kept }
  if @chance != other.chance { return @chance.is_above(other.chance) }
  if @dives.size != other.dives.size { return @dives.size < other.dives.size }
  @dives < other.dives
}

// Tries every way to share up to `left` dives among the open squares from this one on.
fn best_allocation(case: Case, map: [Ratio], square: Int, left: Int) -> Allocation {
  var best = Allocation { dives: [], kept: 0, chance: ratio(0, 1) }
  if square == map.size or left == 0 { return best }
  most = if case.seabeds[square].is_closed { 0 } else { left }
  for here in 0..=most {
    rest = best_allocation(case, map, square + 1, left - here)
    tried = Allocation {
      dives: List.filled(here, square) + rest.dives,
      kept: rest.kept + if here > 0 and is_still_promised(case, square) { 1 } else { 0 },
      chance: success(case, map, square, here).plus(rest.chance),
    }

    if tried.is_better_than(best) { best = tried }
  }

  best
}

// Lines up the cells to the right, apart from the first and last of each row if `has_labels`.
fn lined_up(rows: [List<Text>], has_labels: Bool) -> Text {
  var text = ""
  for row in rows {
    cells = List.filled_by(row.size, at => {
      width = rows.map(other => other[at].size).max() else 0
      if has_labels and at == 0 { return row[at].pad_end(width) }
      if has_labels and at == row.size - 1 { copy row[at] } else { row[at].pad_start(width) }
    })

    text.add("{cells.join("  ")}\n")
  }

  text
}

fn map_text(case: Case, cells: [Text]) -> Text {
  var rows: List<List<Text>> = [[""] + List.filled_by(case.columns, at => drawn.column_letters(at))]
  for row in cells.chunks(case.columns) { rows.push(["{rows.size}"] + row) }
  lined_up(rows, has_labels: false)
}

// Millionths are fine enough to tell the drawn chances apart.
fn sort_key(parts: [DrawnPart]) -> List<(Int, Int)> {
  parts
    .map(
      part => (Int(part.square), part.chance.map(own => own.top * 1_000_000 / own.bottom) else -1)
    )
    .sorted()
}

fn dive_text(case: Case, parts: [DrawnPart]) -> Text {
  words = parts.sorted_by(part => part.square).map(part => {
    case.name(part.square) + (part.chance.map(own => "@{value_of(own).written()}") else "")
  })

  words.join("+")
}

fn dives_text(case: Case) -> Text {
  words = case.dives.sorted_by(parts => sort_key(parts)).map(parts => dive_text(case, parts))
  places = words.chunks_by(word => word).map(same => {
    if same.size == 1 { copy same[0] } else { "{same[0]} ({same.size} times)" }
  })

  listed = if places.is_empty() { "none yet" } else { places.join(", ") }
  "Empty dives: {listed}\nDives left: {case.left} of {case.left + case.dives.size}\n"
}

fn promises_text(case: Case, plan: Allocation) -> Text {
  squares = Set.of(case.promised).keys().sorted().filter(square => is_still_promised(case, square))
  if squares.is_empty() { return "" }
  listed = "Still promised: {squares.map(square => case.name(square)).join(", ")}\n"
  left_out = squares.filter(square => not plan.dives.has(square)).map(square => {
    case.name(square)
      + if case.seabeds[square].is_closed { " (closed)" } else { " (too few dives)" }
  })

  if left_out.is_empty() { return listed }
  "{listed}Promised but not planned: {left_out.join(", ")}\n"
}

fn standings_text(case: Case, now: [Ratio]) -> Text {
  var rows: List<List<Text>> = [["Account", "At first", "Now", "Exactly"]]
  var waiting = List.filled_by(now.size, number => number)
  while waiting.find_where(one => waiting.all(other => not now[other].is_above(now[one])))
      is some(place) {
    number = waiting.remove(place)
    at_first = first_standings(case)[number].percent()
    rows.push([case.accounts[number].name, at_first, now[number].percent(), now[number].written()])
  }

  lined_up(rows, has_labels: true)
}

fn plan_text(case: Case, map: [Ratio], plan: Allocation) -> Text {
  if case.left == 0 { return "No dives are left.\n" }
  next = plan.dives.first_where(one => {
    plan.dives.all(other => not success(case, map, other, 1).is_above(success(case, map, one, 1)))
  }) else return "No dive in an open square could find the wreck.\n"

  var rows: List<List<Text>> = [["Plan", "Dives", "Success", "Exactly"]]
  for same in plan.dives.chunks_by(square => square) {
    chance = success(case, map, same[0], same.size)
    rows.push([case.name(same[0]), "{same.size}", chance.percent(), chance.written()])
  }

  rows.push(["In all", "{plan.dives.size}", plan.chance.percent(), plan.chance.written()])
  spare = match case.left - plan.dives.size {
    0 => ""
    1 => "1 dive is spare, since no further dive could find the wreck.\n"
    count => "{count} dives are spare, since no further dive could find the wreck.\n"
  }

  "{lined_up(rows, has_labels: true)}{spare}\nDive next at {case.name(next)}.\n"
}

// Returns all that should be printed, or none if the dives are a contradiction.
pub fn expected_report(case: Case) -> Text? {
  joint = try joint_odds(case)
  map = List.filled_by(case.seabeds.size, square => sum_of(joint.map(row => row[square])))
  expect sum_of(map) == ratio(1, 1)
  plan = best_allocation(case, map, 0, case.left)
  marked = List.filled_by(map.size, square => {
    if case.seabeds[square].is_closed { return "[{map[square].percent()}]" }
    if plan.dives.has(square) { "*{map[square].percent()}" } else { map[square].percent() }
  })

  [
    dives_text(case) + promises_text(case, plan),
    "Where the wreck lies (* dive here, [ ] closed)\n{map_text(case, marked)}",
    "The same odds as exact fractions\n{map_text(case, map.map(chance => chance.written()))}",
    standings_text(case, joint.map(row => sum_of(row))),
    plan_text(case, map, plan),
  ].join("\n")
}

// Each dive adds its chance of spotting a wreck that the earlier ones missed.
fn spotted(case: Case, square: Int) -> Ratio {
  var seen = ratio(0, 1)
  for parts in case.dives {
    part = parts.first_where(part => part.square == square) else continue
    seen = seen.plus(seen.complement().times(chance_of(case, part)))
  }

  seen
}

fn average(values: [Ratio], shares: [Ratio]) -> Ratio {
  sum_of(List.filled_by(values.size, at => values[at].times(shares[at])))
}

// Returns all that `searched` should print, or none if the dives are a contradiction.
pub fn expected_searched(case: Case) -> Text? {
  if joint_odds(case) is none { return none }
  map = List.filled_by(case.seabeds.size, square => spotted(case, square))
  marked = List.filled_by(map.size, square => {
    if case.seabeds[square].is_closed { "[{map[square].percent()}]" } else { map[square].percent() }
  })

  accounts = case.accounts.map(account => average(map, shares_of(account.shares)))
  names = case.accounts.map(account => account.name) + ["In all"]
  var rows: List<List<Text>> = [["Account", "Searched", "Exactly"]]
  for number, chance in accounts + [average(accounts, first_standings(case))] {
    rows.push([names[number], chance.percent(), chance.written()])
  }

  [
    dives_text(case),
    "How well each square has been searched ([ ] closed)\n{map_text(case, marked)}",
    lined_up(rows, has_labels: true),
  ].join("\n")
}

fn expected_reports(case: Case) -> (Text?, Text?) {
  (expected_report(case), expected_searched(case))
}

// Returns the reports of `show` and `searched`. Each is none if it's refused as a contradiction.
fn printed(case: Case) -> (Text?, Text?) {
  entered = search_file.parse(case.file())
  (
    some(report.write(entered, entered.outlook())) catch Contradiction {} { none },
    some(report.write_searched(entered, entered.searched())) catch Contradiction {} { none },
  )
}

test "the reports match the model, in any order of the dives" (draw: Draw) {
  case = draw.case()
  expected = expected_reports(case)
  expect printed(case) == expected
  expect printed(Case { ..case, dives: case.dives.reversed() }) == expected
  expect printed(Case { ..case, dives: case.dives.sorted_by(parts => sort_key(parts)) }) == expected
  expect printed(Case { ..case, dives: case.dives.map(parts => parts.reversed()) }) == expected
}

test "the reports match the model with no promises, and dive next at the best open square" (
  draw: Draw,
) {
  case = Case { ..draw.case(), promised: [] }
  reports = printed(case)
  expect reports == expected_reports(case)
  if joint_odds(case) is some(joint) {
    map = List.filled_by(case.seabeds.size, square => sum_of(joint.map(row => row[square])))
    if best_allocation(case, map, 0, min(case.left, 1)).dives is [best] {
      expect (reports.0 else "").ends_with("\nDive next at {case.name(best)}.\n")
    }
  }
}

test "the reports match the model when the whole bay is promised" (draw: Draw) {
  var case = draw.case()
  case.promised = List.filled_by(case.seabeds.size, square => square)
  expect printed(case) == expected_reports(case)
}

test "the reports match the model past column Z and row 9" (draw: Draw, is_wide: Bool) {
  long = if is_wide { draw.case_in(28, 1) } else { draw.case_in(2, 11) }
  case = Case { ..long, left: min(long.left, 2) }  // The model would be slow with more.
  expect printed(case) == expected_reports(case)
}

// Random dives are seldom a contradiction. Here each square that an account names is dived with
// certain detection, apart from one, whose detection and dives are left as they were drawn.
test "the reports match the model on the edge of a contradiction" (draw: Draw, spared: Pick?) {
  var case = draw.case()
  for square in 0..case.seabeds.size {
    if spared is some(pick) and pick % case.seabeds.size == square { continue }
    if case.accounts.any(account => account.weight.top > 0 and account.shares[square].top > 0) {
      case.seabeds[square].chance = :one_as_percent
      case.dives.push([DrawnPart { square }])
    }
  }

  expect printed(case) == expected_reports(case)
}
