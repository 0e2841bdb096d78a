// How well the dives so far have covered each square.
import big { Nat }
import ./detection { Detection }
import ./dive { Part }
import ./fraction { Fraction }
import ./odds { Odds }

// If the wreck is in a square, every dive would have missed it with a chance of
// `misses[square] / scale`.
pub type Coverage { pub readonly misses: List<Nat>, pub readonly scale: Nat }
  claim @scale.value() > 0
  claim every miss in @misses { miss.value() <= @scale.value() }

// Takes the parts of all the dives.
pub fn Coverage.new(sight: Detection, parts: [Part]) -> Coverage {
  require parts.all(part => part.square < sight.misses.size)

  Coverage.of_visits(sight, tally(parts, sight.misses.size))
}

// The parts in one square: how many follow its detection, and the chance that all the others miss.
data Visits { plain: Size, others_miss: Fraction }

fn tally(parts: [Part], square_count: Size) -> List<Visits> {
  require parts.all(part => part.square < square_count)

  var visits = List.filled(square_count, Visits { plain: 0, others_miss: Fraction.one() })
  for part in parts {
    edit here = visits[part.square]
    if part.chance is some(own) {
      here.others_miss = here.others_miss.times(own.complement())
    } else {
      here.plain += 1
    }
  }

  visits
}

fn Coverage.of_visits(sight: Detection, visits: [Visits]) -> Coverage {
  require visits.size == sight.misses.size

  most = visits.map(here => here.plain).max() else 0
  others = fraction.over_common_bottom(visits.map(here => here.others_miss))
  misses = List.filled_by(
    visits.size,
    square => sight.all_miss(square, visits[square].plain, most).mul(others.tops[square]),
  )
  Coverage { misses, scale: sight.scale.pow(most).mul(others.bottom) }
}

pub spec fn Coverage.is_certain(self, square: Int) -> Bool {
  0 <= square < @misses.size and @misses[square].value() == 0
}

// Returns the chance that the dives would have spotted the wreck if it lay in this square.
pub fn Coverage.of_square(self, square: Size) -> Fraction {
  require square < @misses.size

  Fraction(@misses[square], @scale).complement()
}

// Returns the chance that the dives would have found a wreck that lies by these odds.
pub fn Coverage.of_spread(self, spread: Odds) -> Fraction {
  require spread.parts.size == @misses.size

  Fraction(odds.weighted_total(spread.parts, @misses), spread.whole.mul(@scale)).complement()
}
