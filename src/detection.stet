// The chance that a dive misses a wreck that's in its square.
import big { Nat }
import ./fraction { Fraction }

// One dive in a square misses with a chance of `misses[square] / scale`. All squares share the
// scale, so that the rest of the program can work in whole numbers.
pub type Detection { pub readonly misses: List<Nat>, pub readonly scale: Nat }
  claim @scale.value() > 0
  claim every miss in @misses { miss.value() <= @scale.value() }

// Takes, for each square, the chance that one dive would spot a wreck there.
pub fn Detection.new(chances: [Fraction]) -> Detection {
  require chances.all(chance => chance.is_at_most_one())
  claim result.misses.size == chances.size

  // The chance of a miss is one minus the chance that was given.
  claim every square, chance in chances {
    result.misses[square].value() * chance.bottom.value()
      == (chance.bottom.value() - chance.top.value()) * result.scale.value()
  }

  claim every square, chance in chances {
    result.is_certain(square) == (chance.top.value() == chance.bottom.value())
  }

  common = fraction.over_common_bottom(chances)
  misses =
    common.tops.map(top => common.bottom.checked_sub(top) else panic("no chance is over one"))
  Detection { misses, scale: common.bottom }
}

pub spec fn Detection.is_certain(self, square: Int) -> Bool {
  0 <= square < @misses.size and @misses[square].value() == 0
}

// The chance that all of `dives` dives miss, `(miss / scale) ^ dives`, times `scale ^ most`. That's
// a whole number for up to `most` dives.
pub spec fn all_miss(miss: Int, scale: Int, dives: Int, most: Int) -> Int {
  big.power(miss, dives) * big.power(scale, most - dives)
}

// Returns the chance that all of `dives` dives in this square miss, times `scale ^ most`.
pub fn Detection.all_miss(self, square: Size, dives: Size, most: Size) -> Nat {
  require square < @misses.size, dives <= most
  claim result.value() == all_miss(@misses[square].value(), @scale.value(), dives, most)
  claim (result.value() == 0) == (dives > 0 and @is_certain(square))

  @misses[square].pow(dives).mul(@scale.pow(most - dives))
}

pub proof fn one_more_miss(miss: Int, scale: Int, dives: Int, most: Int) {
  require 0 <= miss <= scale, 0 <= dives < most
  claim all_miss(miss, scale, dives + 1, most) * scale == all_miss(miss, scale, dives, most) * miss
  claim all_miss(miss, scale, dives, most) >= 0
}

pub proof fn missing_is_at_most_certain(miss: Int, scale: Int, dives: Int, most: Int) {
  require 0 <= miss <= scale, scale > 0, 0 <= dives <= most
  decreases dives
  claim all_miss(miss, scale, dives, most) <= big.power(scale, most)

  if dives > 0 {
    one_more_miss(miss, scale, dives - 1, most)
    missing_is_at_most_certain(miss, scale, dives - 1, most)
  }
}
