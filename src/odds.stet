// Chances of outcomes of which exactly one is true, such as the square that holds the wreck.
import big { Nat }
import ./fraction { Fraction }

// An outcome's chance is its part of the whole.
pub type Odds { pub readonly parts: List<Nat>, pub readonly whole: Nat }
  // The chances total exactly one.
  claim @whole.value() > 0 and @parts.sum(part => part.value()) == @whole.value()

// Returns none if every part is zero, since no scale could make those total one.
pub fn Odds.of_parts(take parts: List<Nat>) -> Odds? {
  claim (result is none) == every part in old parts { part.value() == 0 }
  claim if result is some(odds) { odds.parts == old parts }

  whole = total(parts)
  if whole.is_zero() { none } else { Odds { parts, whole } }
}

// Scales the weights to total one. Returns none if they're all zero.
pub fn Odds.of_weights(weights: [Fraction]) -> Odds? {
  claim (result is none) == every weight in weights { weight.top.value() == 0 }
  claim if result is some(odds) { is_in_proportion(odds.parts, weights) }

  Odds.of_parts(fraction.over_common_bottom(weights).tops)
}

// Each part is its weight times one scale, which is the same for all.
pub spec fn is_in_proportion(parts: [Nat], weights: [Fraction]) -> Bool {
  parts.size == weights.size and any scale: Nat {
    scale.value() > 0 and every at, weight in weights {
      parts[at].value() * weight.bottom.value() == weight.top.value() * scale.value()
    }
  }
}

pub fn Odds.chance(self, outcome: Size) -> Fraction {
  require outcome < @parts.size
  claim result.top == @parts[outcome] and result.bottom == @whole

  Fraction(@parts[outcome], @whole)
}

// Lists each outcome once. The likeliest comes first, and those that tie keep their order.
pub fn Odds.ranking(self) -> List<Size> {
  claim result.size == @parts.size and every outcome in result { outcome < @parts.size }
  claim every place, later in result {
    every earlier in result[..place] {
      @parts[earlier].value() > @parts[later].value()
        or (@parts[earlier].value() == @parts[later].value() and earlier < later)
    }
  }

  var outcomes = List.filled_by(@parts.size, outcome => Size(outcome))
  outcomes.sort_with((a, b) => @parts[a].compare(@parts[b]) > 0)
  outcomes
}

pub fn total(numbers: [Nat]) -> Nat {
  claim result.value() == numbers.sum(number => number.value())

  var sum = Nat.zero()
  for number in numbers { sum = sum.add(number) }

  sum
}

pub fn weighted_total(numbers: [Nat], weights: [Nat]) -> Nat {
  require numbers.size == weights.size
  claim result.value()
    == range_list(0, numbers.size).sum(at => numbers[at].value() * weights[at].value())
  claim (result.value() == 0)
    == every at, number in numbers { number.value() == 0 or weights[at].value() == 0 }

  total(List.filled_by(numbers.size, at => numbers[at].mul(weights[at])))
}
