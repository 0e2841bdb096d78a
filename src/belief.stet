// What the expedition should believe after its empty dives, by Bayes' rule.
import big { Nat }
import ./detection { Detection }
import ./fraction { Fraction }
import ./odds { Odds }

// What was believed before any dive. `rows[account][square]` is the chance that this account is the
// true one and the wreck is in this square, times `scale`.
pub type Prior {
  pub readonly rows: List<List<Nat>>,
  pub readonly scale: Nat,
  pub readonly square_count: Size,
}
  claim @scale.value() > 0
  claim every row in @rows { row.size == @square_count }

// An account's spread says where the wreck is if that account is true.
pub fn Prior.new(weights: Odds, spreads: [Odds], square_count: Size) -> Prior {
  require spreads.size == weights.parts.size
  require spreads.all(spread => spread.parts.size == square_count)
  claim result.rows.size == spreads.size and result.square_count == square_count

  // Each cell is its account's share of the weight, times the chance that it gives the square.
  claim every account, spread in spreads {
    every square, part in spread.parts {
      result.rows[account][square].value() * (weights.whole.value() * spread.whole.value())
        == weights.parts[account].value() * part.value() * result.scale.value()
    }
  }

  // A cell is only zero if its account has no weight, or gives the square no chance.
  claim every account, spread in spreads {
    every square, part in spread.parts {
      (result.rows[account][square].value() == 0)
        == (weights.parts[account].value() == 0 or part.value() == 0)
    }
  }

  factors = fraction.over_common_bottom(
    List.filled_by(spreads.size, at => Fraction(weights.parts[at], spreads[at].whole))
  )
  rows =
    List.filled_by(spreads.size, at => spreads[at].parts.map(part => part.mul(factors.tops[at])))
  Prior { rows, scale: factors.bottom.mul(weights.whole), square_count }
}

pub spec fn Prior.of_square(self, square: Int) -> Int {
  @rows.sum(row => if 0 <= square < row.size { row[square].value() } else { 0 })
}

fn Prior.square_total(self, square: Size) -> Nat {
  require square < @square_count
  claim result.value() == @of_square(square)

  odds.total(@rows.map(row => row[square]))
}

// Where the wreck is, and which account is the true one.
pub data Belief { squares: Odds, accounts: Odds }

// Returns how many of the dives were in each square.
pub fn tally(dives: [Size], square_count: Size) -> List<Size> {
  require dives.all(square => square < square_count)
  claim result.size == square_count
  claim every square, count in result { count == dives.count_of(square) }

  var counts = List.filled(square_count, Size(0))
  for dived in dives { counts[dived] += 1 }

  counts
}

// `empty[square]` is the number of empty dives there. Returns none if they rule out every square.
pub fn after_dives(prior: Prior, sight: Detection, empty: [Size]) -> Belief? {
  require sight.misses.size == prior.square_count, empty.size == prior.square_count

  // Bayes' rule: each chance is in proportion to what it was before, times the chance that the
  // dives would all have come up empty.
  claim if result is some(belief) {
    belief.squares.parts.size == empty.size and every square, part in belief.squares.parts {
      part.value() == prior.of_square(square) * likelihood(sight, empty, square)
    }
  }

  claim if result is some(belief) {
    belief.accounts.parts.size == prior.rows.size and every account, row in prior.rows {
      belief.accounts.parts[account].value() == range_list(0, row.size)
        .sum(square => row[square].value() * likelihood(sight, empty, square))
    }
  }

  // No square loses its last chance unless a dive there was certain to see the wreck.
  claim if result is some(belief) {
    every square, part in belief.squares.parts {
      (part.value() == 0) == is_ruled_out(prior, sight, empty, square)
    }
  }

  claim (result is none)
    == every square in 0..empty.size { is_ruled_out(prior, sight, empty, square) }

  most = empty.max() else 0
  likelihoods = List.filled_by(empty.size, square => sight.all_miss(square, empty[square], most))
  squares = try Odds.of_parts(
    List.filled_by(empty.size, square => prior.square_total(square).mul(likelihoods[square]))
  )
  totals = prior.rows.map(row => weighted_total(row, likelihoods))

  // This step isn't needed, but without it the claim about the accounts takes a long search.
  prove every account, row in prior.rows {
    totals[account].value() == range_list(0, row.size)
      .sum(square => row[square].value() * likelihood(sight, empty, square))
  } by {
    sum_same(
      range_list(0, row.size),
      square => row[square].value() * likelihoods[square].value(),
      square => row[square].value() * likelihood(sight, empty, square),
    )
  }

  // Some square has a chance, so some account has too, and the panic below can't happen.
  prove any square in 0..empty.size {
    prior.of_square(square) > 0 and likelihoods[square].value() > 0
  }

  accounts = Odds.of_parts(totals) else panic("a square that has a chance got it from some account")
  Belief { squares, accounts }
}

// The chance of these empty dives if the wreck is in this square, times a scale that all share.
pub spec fn likelihood(sight: Detection, empty: [Size], square: Int) -> Int {
  if not (0 <= square < empty.size and square < sight.misses.size) { return 0 }
  most = empty.max() else 0
  detection.all_miss(sight.misses[square].value(), sight.scale.value(), empty[square], most)
}

pub spec fn is_ruled_out(prior: Prior, sight: Detection, empty: [Size], square: Int) -> Bool {
  prior.of_square(square) == 0 or (sight.is_certain(square) and empty.get(square) is some(1..))
}

fn weighted_total(numbers: [Nat], weights: [Nat]) -> Nat {
  require numbers.size == weights.size
  claim result.value()
    == range_list(0, numbers.size).sum(at => numbers[at].value() * weights[at].value())
  claim (result.value() == 0)
    == every at, number in numbers { number.value() == 0 or weights[at].value() == 0 }

  odds.total(List.filled_by(numbers.size, at => numbers[at].mul(weights[at])))
}

// `after_dives` sees the dives only through their tally, so their order can't change the odds.
pub proof fn order_is_ignored(dives: [Size], shuffled: [Size], square_count: Size) {
  require is_permutation(dives, shuffled), every square in dives { square < square_count }
  claim tally(dives, square_count) == tally(shuffled, square_count)
}
