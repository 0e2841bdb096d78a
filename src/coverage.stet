// How well the dives so far have covered each square.
part proofs/coverage

import big { Nat }
import ./detection { Detection }
import ./dive { Part }
import ./fraction { Fraction }
import ./odds { Odds }

// If the wreck is in a square, every dive would have missed it with a chance of
// `misses[square] / scale`.
pub type Coverage { pub readonly misses: List<Nat>, pub readonly scale: Nat }
  claim @scale.value() > 0
  claim every miss in @misses { miss.value() <= @scale.value() }

// Takes the parts of all the dives.
pub fn Coverage.new(sight: Detection, parts: [Part]) -> Coverage {
  require parts.all(part => part.square < sight.misses.size)
  claim result.misses.size == sight.misses.size
  claim result == Coverage.of_visits(sight, tally(parts, sight.misses.size))

  // The chance that every dive misses is the product of the chances that each part does.
  claim every square, miss in result.misses {
    miss.value() * bottoms(parts, square, sight.scale.value())
      == tops(parts, square, sight.misses[square].value()) * result.scale.value()
  }

  // No number of uncertain dives adds up to a certain one.
  claim every square in 0..result.misses.size {
    result.is_certain(square)
      == any part in parts { part.square == square and part.is_certain(sight) }
  }

  proof plain_parts_make_powers(sight, parts)
  Coverage.of_visits(sight, tally(parts, sight.misses.size))
}

// The parts in one square: how many follow its detection, and the chance that all the others miss.
data Visits { plain: Size, others_miss: Fraction }

spec fn Visits.describes(self, parts: [Part], square: Int) -> Bool {
  @plain == plain_count(parts, square)
    and @others_miss.top.value() == tops(parts, square, 1)
    and @others_miss.bottom.value() == bottoms(parts, square, 1)
    and @others_miss.top.value() <= @others_miss.bottom.value()
}

fn tally(parts: [Part], square_count: Size) -> List<Visits> {
  require parts.all(part => part.square < square_count)
  claim result.size == square_count
  claim every square, here in result { here.describes(parts, square) }

  var visits = List.filled(square_count, Visits { plain: 0, others_miss: Fraction.one() })
  for at, part in parts {
    invariant every square, here in visits { here.describes(parts[..at], square) }

    edit here = visits[part.square]
    if part.chance is some(own) {
      here.others_miss = here.others_miss.times(own.complement())
    } else {
      here.plain += 1
    }
  }

  visits
}

fn Coverage.of_visits(sight: Detection, visits: [Visits]) -> Coverage {
  require visits.size == sight.misses.size
  proved require every here in visits {
    here.others_miss.top.value() <= here.others_miss.bottom.value()
  }

  claim result.misses.size == visits.size
  claim every square, here in visits {
    here.all_miss_is(sight, square, result.misses[square].value(), result.scale.value())
  }

  claim every square, here in visits {
    result.is_certain(square)
      == (here.others_miss.top.value() == 0 or (here.plain > 0 and sight.is_certain(square)))
  }

  most = visits.map(here => here.plain).max() else 0
  others = fraction.over_common_bottom(visits.map(here => here.others_miss))
  misses = List.filled_by(
    visits.size,
    square => sight.all_miss(square, visits[square].plain, most).mul(others.tops[square]),
  )
  proof misses_share_a_scale(sight, visits, most, others, misses)
  Coverage { misses, scale: sight.scale.pow(most).mul(others.bottom) }
}

pub spec fn Coverage.is_certain(self, square: Int) -> Bool {
  0 <= square < @misses.size and @misses[square].value() == 0
}

// Returns the chance that the dives would have spotted the wreck if it lay in this square.
pub fn Coverage.of_square(self, square: Size) -> Fraction {
  require square < @misses.size
  claim result.is_one_minus(@misses[square].value(), @scale.value())

  Fraction(@misses[square], @scale).complement()
}

// Each square's share times its miss, in total.
pub spec fn Coverage.missed(self, shares: [Nat]) -> Int {
  if shares.size != @misses.size { return 0 }
  range_list(0, shares.size).sum(square => shares[square].value() * @misses[square].value())
}

// Returns the chance that the dives would have found a wreck that lies by these odds.
pub fn Coverage.of_spread(self, spread: Odds) -> Fraction {
  require spread.parts.size == @misses.size
  claim result.is_one_minus(@missed(spread.parts), spread.whole.value() * @scale.value())

  Fraction(odds.weighted_total(spread.parts, @misses), spread.whole.mul(@scale)).complement()
}
