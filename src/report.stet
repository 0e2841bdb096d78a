// Writes the two reports as text: the odds with the plan, and how well the bay has been searched.
import unicode
import ./fraction { Fraction }
import ./grid { Grid }
import ./plan { Obstacle }
import ./search { Outlook, Search, Searched }

const none_left = "No dives are left.\n"
const no_hope = "No dive in an open square could find the wreck.\n"

pub fn write(entered: Search, outlook: Outlook) -> Text {
  // The line that the expedition acts on names the square that was chosen.
  claim if outlook.next is some(next) {
    result.ends_with("\nDive next at {entered.bay.name(next)}.\n")
  }

  claim if outlook.next is none {
    result.ends_with(if outlook.prospects.dives_left == 0 { none_left } else { no_hope })
  }

  [
    dives_so_far(entered)
      + still_promised(entered.bay, outlook)
      + not_planned(entered.bay, outlook),
    rounded_map(entered.bay, outlook),
    exact_map(entered.bay, outlook),
    standings(entered, outlook),
    allocation(entered.bay, outlook),
  ].join("\n")
}

pub fn write_searched(entered: Search, searched: Searched) -> Text {
  [
    dives_so_far(entered),
    searched_map(entered, searched),
    searched_accounts(entered, searched),
  ].join("\n")
}

// This sorts the dives, so that their order leaves no trace in a report.
fn dives_so_far(entered: Search) -> Text {
  var sorted = copy entered.empty_dives
  sorted.sort_with((one, other) => one.is_before(other))
  words = sorted.map(made => made.text(entered.bay))
  dived = words.chunks_by(word => word).map(alike => {
    if alike.size == 1 { copy alike[0] } else { "{alike[0]} ({alike.size} times)" }
  })

  places = if dived.is_empty() { "none yet" } else { dived.join(", ") }
  "Empty dives: {places}\nDives left: {entered.dives_left()} of {entered.total_dives}\n"
}

fn still_promised(bay: Grid, outlook: Outlook) -> Text {
  var names = List<Text>()
  for square, is_promised in outlook.prospects.still_promised {
    if is_promised { names.push(bay.name(square)) }
  }

  if names.is_empty() { "" } else { "Still promised: {names.join(", ")}\n" }
}

fn not_planned(bay: Grid, outlook: Outlook) -> Text {
  items = outlook.unplanned.map(each => "{bay.name(each.square)} ({obstacle_text(each.obstacle)})")
  if items.is_empty() { "" } else { "Promised but not planned: {items.join(", ")}\n" }
}

table obstacle_text(obstacle: Obstacle) -> Str {
  :closed        => "closed"
  :too_few_dives => "too few dives"
}

fn rounded_map(bay: Grid, outlook: Outlook) -> Text {
  cells = draw_map(bay, square => {
    percent = outlook.belief.squares.chance(square).percent_text()
    mark = if outlook.plan[square] > 0 { "*" } else { "" }
    if outlook.prospects.closed[square] { "[{percent}]" } else { "{mark}{percent}" }
  })

  "Where the wreck lies (* dive here, [ ] closed)\n{cells}"
}

fn exact_map(bay: Grid, outlook: Outlook) -> Text {
  cells = draw_map(bay, square => outlook.belief.squares.chance(square).exact_text())
  "The same odds as exact fractions\n{cells}"
}

fn searched_map(entered: Search, searched: Searched) -> Text {
  closed = entered.closed_map()
  cells = draw_map(entered.bay, square => {
    percent = searched.squares[square].percent_text()
    if closed[square] { "[{percent}]" } else { percent }
  })

  "How well each square has been searched ([ ] closed)\n{cells}"
}

fn draw_map(bay: Grid, cell: fn(Size) -> Text) -> Text {
  var lines: List<List<Text>> = [[""] + List.filled_by(bay.columns, at => grid.column_name(at))]
  for row in 0..bay.rows {
    lines.push(["{row + 1}"] + List.filled_by(bay.columns, at => cell(row * bay.columns + at)))
  }

  unicode.format_table(lines, List.filled(bay.columns + 1, unicode.Align.right))
}

fn standings(entered: Search, outlook: Outlook) -> Text {
  now = outlook.belief.accounts
  var lines: List<List<Text>> = [["Account", "At first", "Now", "Exactly"]]
  for account in now.ranking() {
    lines.push([
      entered.accounts[account].name,
      entered.weights.chance(account).percent_text(),
      now.chance(account).percent_text(),
      now.chance(account).exact_text(),
    ])
  }

  unicode.format_table(lines, [:left, :right, :right, :left])
}

fn searched_accounts(entered: Search, searched: Searched) -> Text {
  var lines: List<List<Text>> = [["Account", "Searched", "Exactly"]]
  for account, chance in searched.accounts {
    lines.push([entered.accounts[account].name, chance.percent_text(), chance.exact_text()])
  }

  lines.push(["In all", searched.in_all.percent_text(), searched.in_all.exact_text()])
  unicode.format_table(lines, [:left, :right, :left])
}

fn allocation(bay: Grid, outlook: Outlook) -> Text {
  claim if outlook.next is some(next) { result.ends_with("\nDive next at {bay.name(next)}.\n") }

  claim if outlook.next is none {
    result == if outlook.prospects.dives_left == 0 { none_left } else { no_hope }
  }

  prospects = outlook.prospects
  next = outlook.next else return if prospects.dives_left == 0 { none_left } else { no_hope }

  var lines: List<List<Text>> = [["Plan", "Dives", "Success", "Exactly"]]
  for square, dives in outlook.plan {
    if dives > 0 {
      lines.push(plan_line(bay.name(square), dives, prospects.chance_in(square, dives)))
    }
  }

  used = outlook.plan.sum()
  lines.push(plan_line("In all", used, prospects.chance_of(outlook.plan)))
  var text = unicode.format_table(lines, [:left, :right, :right, :left])
  if used < prospects.dives_left {
    spare = (prospects.dives_left - used).with_noun("dive is", "dives are")
    text.add("{spare} spare, since no further dive could find the wreck.\n")
  }

  "{text}\nDive next at {bay.name(next)}.\n"
}

fn plan_line(take label: Text, dives: Int, chance: Fraction) -> List<Text> {
  [label, "{dives}", chance.percent_text(), chance.exact_text()]
}
