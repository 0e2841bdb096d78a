// Why tallying the parts by square gives the product of their misses, in any order.
part of coverage

spec fn product(factors: [Int]) -> Int {
  claim (result == 0) == any factor in factors { factor == 0 }

  last = factors.last() else return 1
  product(factors[..factors.size - 1]) * last
}

// The top and the bottom of the chance that a part misses a wreck in this square. `usual` is that
// top or bottom for a part that has no chance of its own.
spec fn top_of(part: Part, square: Int, usual: Int) -> Int {
  if part.square != square { return 1 }
  own = part.chance else return usual
  own.bottom.value() - own.top.value()
}

spec fn bottom_of(part: Part, square: Int, usual: Int) -> Int {
  if part.square != square { return 1 }
  own = part.chance else return usual
  own.bottom.value()
}

// The same for the chance that all of the parts miss.
pub spec fn tops(parts: [Part], square: Int, usual: Int) -> Int {
  product(parts.map(part => top_of(part, square, usual)))
}

pub spec fn bottoms(parts: [Part], square: Int, usual: Int) -> Int {
  product(parts.map(part => bottom_of(part, square, usual)))
}

spec fn plain_count(parts: [Part], square: Int) -> Int {
  parts.count(part => part.square == square and part.chance is none)
}

proof fn one_more_part(parts: [Part], at: Int, square: Int, usual: Int) {
  require 0 <= at < parts.size
  claim tops(parts[..at + 1], square, usual)
    == tops(parts[..at], square, usual) * top_of(parts[at], square, usual)
  claim bottoms(parts[..at + 1], square, usual)
    == bottoms(parts[..at], square, usual) * bottom_of(parts[at], square, usual)
}

proof fn plain_parts_make_a_power(parts: [Part], square: Int, usual: Int) {
  decreases parts.size
  claim tops(parts, square, usual)
    == big.power(usual, plain_count(parts, square)) * tops(parts, square, 1)
  claim bottoms(parts, square, usual)
    == big.power(usual, plain_count(parts, square)) * bottoms(parts, square, 1)

  if parts.size > 0 {
    plain_parts_make_a_power(parts[..parts.size - 1], square, usual)
    one_more_part(parts, parts.size - 1, square, usual)
    one_more_part(parts, parts.size - 1, square, 1)
  }
}

proof fn plain_parts_make_powers(sight: Detection, parts: [Part]) {
  claim every square, miss in sight.misses {
    tops(parts, square, miss.value())
        == big.power(miss.value(), plain_count(parts, square)) * tops(parts, square, 1)
      and bottoms(parts, square, sight.scale.value())
        == big.power(sight.scale.value(), plain_count(parts, square)) * bottoms(parts, square, 1)
  } by {
    plain_parts_make_a_power(parts, square, miss.value())
    plain_parts_make_a_power(parts, square, sight.scale.value())
  }
}

// The chance that all of these visits miss is `top / bottom`.
spec fn Visits.all_miss_is(self, sight: Detection, square: Int, top: Int, bottom: Int) -> Bool {
  0 <= square < sight.misses.size
    and top * (big.power(sight.scale.value(), @plain) * @others_miss.bottom.value())
      == big.power(sight.misses[square].value(), @plain) * @others_miss.top.value() * bottom
}

proof fn powers_multiply(base: Int, first: Int, total: Int) {
  require 0 <= first <= total
  decreases first
  claim big.power(base, total) == big.power(base, first) * big.power(base, total - first)

  if first > 0 { powers_multiply(base, first - 1, total - 1) }
}

proof fn scales_cancel(
  sight: Detection,
  square: Int,
  here: Visits,
  most: Int,
  top: Int,
  bottom: Int,
) {
  require 0 <= square < sight.misses.size, here.plain <= most
  require top * here.others_miss.bottom.value() == here.others_miss.top.value() * bottom
  claim here.all_miss_is(
    sight,
    square,
    detection.all_miss(sight.misses[square].value(), sight.scale.value(), here.plain, most) * top,
    big.power(sight.scale.value(), most) * bottom,
  )

  powers_multiply(sight.scale.value(), here.plain, most)
}

// Over the scale that all squares share, each miss is at most one, and is that of its own visits.
proof fn misses_share_a_scale(
  sight: Detection,
  visits: [Visits],
  most: Int,
  others: fraction.Common,
  misses: [Nat],
) {
  require visits.size == sight.misses.size,
    others.tops.size == visits.size,
    misses.size == visits.size
  require every square, here in visits {
    here.plain <= most
      and here.others_miss.top.value() <= here.others_miss.bottom.value()
      and others.tops[square].value() * here.others_miss.bottom.value()
        == here.others_miss.top.value() * others.bottom.value()
      and misses[square].value()
        == detection.all_miss(sight.misses[square].value(), sight.scale.value(), here.plain, most)
          * others.tops[square].value()
  }

  spec scale = big.power(sight.scale.value(), most) * others.bottom.value()
  claim every square, here in visits { misses[square].value() <= scale } by {
    detection.missing_is_at_most_certain(
      sight.misses[square].value(),
      sight.scale.value(),
      here.plain,
      most,
    )
    prove others.tops[square].value() <= others.bottom.value()
  }

  claim every square, here in visits {
    here.all_miss_is(sight, square, misses[square].value(), scale)
  } by {
    scales_cancel(sight, square, here, most, others.tops[square].value(), others.bottom.value())
  }
}

proof fn product_without(factors: [Int], at: Int) {
  require 0 <= at < factors.size
  decreases factors.size
  claim product(factors) == product(factors.without(at)) * factors[at]

  if at < factors.size - 1 { product_without(factors[..factors.size - 1], at) }
}

proof fn product_ignores_order(factors: [Int], shuffled: [Int]) {
  require is_permutation(factors, shuffled)
  decreases factors.size
  claim product(factors) == product(shuffled)

  if factors.last() is some(last) and shuffled.find(last) is some(at) {
    product_without(shuffled, at)
    product_ignores_order(factors[..factors.size - 1], shuffled.without(at))
  }
}

proof fn square_ignores_order(parts: [Part], shuffled: [Part], square: Int) {
  require is_permutation(parts, shuffled)
  claim plain_count(parts, square) == plain_count(shuffled, square)
  claim tops(parts, square, 1) == tops(shuffled, square, 1)
  claim bottoms(parts, square, 1) == bottoms(shuffled, square, 1)

  product_ignores_order(
    parts.map(part => top_of(part, square, 1)),
    shuffled.map(part => top_of(part, square, 1)),
  )
  product_ignores_order(
    parts.map(part => bottom_of(part, square, 1)),
    shuffled.map(part => bottom_of(part, square, 1)),
  )
}

proof fn visits_are_unique(
  one: Visits,
  other: Visits,
  parts: [Part],
  shuffled: [Part],
  square: Int,
) {
  require is_permutation(parts, shuffled),
    one.describes(parts, square),
    other.describes(shuffled, square)
  claim one == other

  square_ignores_order(parts, shuffled, square)
  one.others_miss.top.equals_by_value(other.others_miss.top)
  one.others_miss.bottom.equals_by_value(other.others_miss.bottom)
}

// A Coverage sees the parts only through their tally, so their order can't change it.
pub proof fn order_is_ignored(parts: [Part], shuffled: [Part], square_count: Size) {
  require is_permutation(parts, shuffled), every part in parts { part.square < square_count }
  claim if tally(parts, square_count) returns first
      and tally(shuffled, square_count) returns second {
    first == second
  }

  one = tally(parts, square_count)
  other = tally(shuffled, square_count)
  prove every square, here in one {
    if square < other.size
        and here.describes(parts, square)
        and other[square].describes(shuffled, square) {
      here == other[square]
    }
  } by {
    if square < other.size
        and here.describes(parts, square)
        and other[square].describes(shuffled, square) {
      visits_are_unique(here, other[square], parts, shuffled, square)
    }
  }
}
