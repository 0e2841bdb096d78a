// A dive as it really went: the squares that it crossed, and how well it could see in each.
import ./detection { Detection }
import ./fraction { Fraction }
import ./grid { Grid }

// `chance` is that of spotting a wreck in this square. With none, the square's detection applies.
pub data Part { square: Size, chance: Fraction? = none }
  where if chance is some(own) { own.is_at_most_one() } else { true }

pub spec fn Part.is_certain(self, sight: Detection) -> Bool {
  own = @chance else return sight.is_certain(@square)
  own.top.value() == own.bottom.value()
}

// It was entered with a chance of zero. One that follows a detection of zero was still made.
pub fn Part.was_abandoned(self) -> Bool { @chance is some(own) and own.top.is_zero() }

pub type Dive { pub readonly parts: List<Part> }
  // The parts are in reading order, and no square is in two of them.
  claim every at in 1..@parts.size { @parts[at - 1].square < @parts[at].square }

// Takes the parts in any order. Returns none if two of them are in the same square.
pub fn Dive.of_parts(parts: [Part]) -> Dive? {
  claim if result is some(made) { is_permutation(made.parts, parts) }

  sorted = parts.sorted_by(part => part.square)
  for at in 1..sorted.size {
    if sorted[at - 1].square == sorted[at].square { return none }
  }

  Dive { parts: sorted }
}

pub fn parts_of(dives: [Dive]) -> List<Part> {
  claim result == dives.flat_map(each => each.parts)

  dives.flat_map(each => each.parts)
}

// Writes the dive as it's listed and saved, such as "B1@1/4+B2".
pub fn Dive.text(self, bay: Grid) -> Text { @parts.map(part => part.text(bay)).join("+") }

fn Part.text(self, bay: Grid) -> Text {
  name = bay.name(@square)
  if @chance is some(own) { "{name}@{own.exact_text()}" } else { name }
}

// Dives are sorted part by part, and one that runs out of parts comes first.
pub fn Dive.is_before(self, other: Dive) -> Bool {
  for at in 0..min(@parts.size, other.parts.size) {
    if @parts[at].is_before(other.parts[at]) { return true }
    if other.parts[at].is_before(@parts[at]) { return false }
  }

  @parts.size < other.parts.size
}

fn Part.is_before(self, other: Part) -> Bool {
  if @square != other.square { return @square < other.square }
  theirs = other.chance else return false
  own = @chance else return true
  own.is_below(theirs)
}

proof fn parts_keep_their_counts(dives: [Dive], part: Part) {
  claim dives.flat_map(each => each.parts).count_of(part)
    == dives.sum(each => each.parts.count_of(part))
}

pub proof fn shuffling_keeps_the_parts(dives: [Dive], shuffled: [Dive]) {
  require is_permutation(dives, shuffled)
  claim is_permutation(dives.flat_map(each => each.parts), shuffled.flat_map(each => each.parts))

  // On each side, a part's count is a sum over the dives, and a sum ignores their order.
  prove every part: Part {
    dives.flat_map(each => each.parts).count_of(part)
      == shuffled.flat_map(each => each.parts).count_of(part)
  } by {
    parts_keep_their_counts(dives, part)
    parts_keep_their_counts(shuffled, part)
    permutation_sum(dives, shuffled, each => each.parts.count_of(part))
  }
}
