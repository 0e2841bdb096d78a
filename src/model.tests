// Compares the printed report with a slow model that's written from the spec's words. The model
// applies Bayes' rule one dive at a time and tries every allocation, with fractions of its own.
import big { Nat }
import ./report
import ./search { Contradiction }
import ./search_file

data Ratio { top: Nat, bottom: Nat }

fn lowest(top: Nat, bottom: Nat) -> Ratio {
  divisor = top.gcd(bottom)
  Ratio {
    top: (top.div_rem(divisor) else panic("a bottom of zero")).quotient,
    bottom: (bottom.div_rem(divisor) else panic("a bottom of zero")).quotient,
  }
}

fn ratio(top: Int, bottom: Int) -> Ratio {
  lowest(Nat.from_u64(u64(top)), Nat.from_u64(u64(bottom)))
}

fn Ratio.times(self, other: Ratio) -> Ratio {
  lowest(@top.mul(other.top), @bottom.mul(other.bottom))
}

fn Ratio.over(self, other: Ratio) -> Ratio {
  lowest(@top.mul(other.bottom), @bottom.mul(other.top))
}

fn Ratio.is_above(self, other: Ratio) -> Bool {
  @top.mul(other.bottom).compare(other.top.mul(@bottom)) > 0
}

fn Ratio.written(self) -> Text { "{@top}/{@bottom}".trim_suffix("/1") }

fn Ratio.plus(self, other: Ratio) -> Ratio {
  lowest(@top.mul(other.bottom).add(other.top.mul(@bottom)), @bottom.mul(other.bottom))
}

fn Ratio.complement(self) -> Ratio {
  lowest(@bottom.checked_sub(@top) else panic("a chance over one"), @bottom)
}

fn sum_of(ratios: [Ratio]) -> Ratio {
  var sum = ratio(0, 1)
  for item in ratios { sum = sum.plus(item) }
  sum
}

const names: List<Text> = ["A1", "B1", "C1", "A2", "B2", "C2"]

type Square = Int where 0 <= it < 6
type Small = Int where 0 <= it <= 3
type Sightings = Int where 0 <= it <= 4

// A dive sees the wreck `seen` times for every `missed` times that it doesn't, or never if both
// are 0.
data Seabed { seen: Sightings, missed: Small, is_closed: Bool }

// An account's weight is `weight / (1 + divisor)`. Its `favorite` square gets one more share, so
// that it always puts the wreck somewhere.
data Story { weight: Small, divisor: Small, shares: [Small; 6], favorite: Square }

data Case { bay: [Seabed; 6], first: Story, others: [Story?; 2], dives: [Square?; 5], left: Small }

fn Seabed.chance(self) -> Ratio { ratio(@seen, max(@seen + @missed, 1)) }

fn Story.spread(self) -> List<Ratio> {
  List.filled_by(6, square => ratio(@shares[square] + Int(square == @favorite), 1))
}

// The first account always has some weight.
fn Case.stories(self) -> List<Story> {
  [Story { ..@first, weight: max(@first.weight, 1) }] + @others.filter_map(story => story)
}

fn Case.empty_dives(self) -> List<Square> { @dives.filter_map(dive => dive) }

fn two_rows(cells: [Ratio]) -> Text {
  words = cells.map(cell => cell.written())
  "{words[..3].join(" ")}\n{words[3..].join(" ")}\n"
}

fn Case.file(self, dives: [Square]) -> Text {
  var text =
    "dives {dives.size + @left}\ndetection\n{two_rows(@bay.map(seabed => seabed.chance()))}"
  for number, story in @stories() {
    text.add("account {story.weight}/{story.divisor + 1} story{number}\n{two_rows(story.spread())}")
  }

  for square, seabed in @bay {
    if seabed.is_closed { text.add("closed {names[square]}\n") }
  }

  for square in dives { text.add("empty {names[square]}\n") }
  text
}

// Returns the chance of each account and square together, or none if the dives are impossible.
fn Case.joint_odds(self) -> List<List<Ratio>>? {
  var odds = try scaled_to_one(@stories().map(story => {
    weight = ratio(story.weight, story.divisor + 1)
    story.spread().map(share => weight.times(share.over(sum_of(story.spread()))))
  }))

  for square in @empty_dives() {
    for edit row in odds {
      row[square] = row[square].times(@bay[square].chance().complement())
    }

    odds = try scaled_to_one(odds)
  }

  odds
}

fn scaled_to_one(rows: [List<Ratio>]) -> List<List<Ratio>>? {
  total = sum_of(rows.map(row => sum_of(row)))
  if total.top.is_zero() { return none }
  rows.map(row => row.map(cell => cell.over(total)))
}

fn Case.success(self, map: [Ratio], square: Int, dives: Int) -> Ratio {
  var missed = ratio(1, 1)
  for _ in 0..dives { missed = missed.times(@bay[square].chance().complement()) }
  map[square].times(missed.complement())
}

// Tries every way to share up to `dives` dives among the open squares from this one on.
fn Case.best_success(self, map: [Ratio], square: Int, dives: Int) -> Ratio {
  var best = ratio(0, 1)
  if square == 6 { return best }
  most = if @bay[square].is_closed { 0 } else { dives }
  for here in 0..=most {
    chance = @success(map, square, here).plus(@best_success(map, square + 1, dives - here))
    if chance.is_above(best) { best = chance }
  }

  best
}

fn printed(file: Str) -> Text {
  entered = search_file.parse(file)
  report.write(entered, entered.outlook())
}

// Returns the words of the line that begins with this label.
fn line_of(text: Str, label: Str) -> List<Str>? {
  line = try text.lines().first_where(each_line => each_line.starts_with("{label} "))
  line.words().list()
}

test "the report matches the model, in any order of the dives" (case: Case) {
  file = case.file(case.empty_dives())
  joint = case.joint_odds() else {
    expect printed(file) fails Contradiction {}
    return
  }

  text = printed(file)
  expect text == printed(case.file(case.empty_dives().reversed()))
  expect text == printed(case.file(case.empty_dives().sorted()))

  map = List.filled_by(6, square => sum_of(joint.map(row => row[square])))
  expect sum_of(map) == ratio(1, 1)
  exact_map = text.cut_text("as exact fractions\n").1 else panic("no exact map")
  shown = ["1", "2"].map(row => (line_of(exact_map, row) else panic("no map"))[1..].join(" "))
  expect "{shown.join("\n")}\n" == two_rows(map)
  for number, row in joint {
    expect line_of(text, "story{number}")?.last() == sum_of(row).written()
  }

  var used = 0, chance = ratio(0, 1)
  for square, name in names {
    words = line_of(text, name) else continue
    dives = words[1].to_int() else panic("no number of dives")
    expect not case.bay[square].is_closed
    expect words.last() == case.success(map, square, dives).written()
    used += dives
    chance = chance.plus(case.success(map, square, dives))
  }

  expect used <= case.left
  expect chance == case.best_success(map, 0, case.left)
  if used == 0 { return }

  expect line_of(text, "In all")?.last() == chance.written()
  next =
    names.find_where(name => text.ends_with("Dive next at {name}.\n")) else panic("no next dive")
  expect line_of(text, names[next]) is not none
  expect case.success(map, next, 1) == case.best_success(map, 0, 1)
}
