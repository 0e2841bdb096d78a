// What the expedition should believe after its empty dives, by Bayes' rule.
part proofs/belief

import big { Nat }
import ./coverage { Coverage }
import ./fraction { Fraction }
import ./odds { Odds }

// What was believed before any dive. `rows[account][square]` is the chance that this account is the
// true one and the wreck is in this square, times `scale`.
pub type Prior {
  pub readonly rows: List<List<Nat>>,
  pub readonly scale: Nat,
  pub readonly square_count: Size,
}
  claim @scale.value() > 0
  claim every row in @rows { row.size == @square_count }

// An account's spread says where the wreck is if that account is true.
pub fn Prior.new(weights: Odds, spreads: [Odds], square_count: Size) -> Prior {
  require spreads.size == weights.parts.size
  require spreads.all(spread => spread.parts.size == square_count)
  claim result.rows.size == spreads.size and result.square_count == square_count

  // Each cell is its account's share of the weight, times the chance that it gives the square.
  claim every account, spread in spreads {
    every square, part in spread.parts {
      result.rows[account][square].value() * (weights.whole.value() * spread.whole.value())
        == weights.parts[account].value() * part.value() * result.scale.value()
    }
  }

  // A cell is only zero if its account has no weight, or gives the square no chance.
  claim every account, spread in spreads {
    every square, part in spread.parts {
      (result.rows[account][square].value() == 0)
        == (weights.parts[account].value() == 0 or part.value() == 0)
    }
  }

  factors = fraction.over_common_bottom(
    List.filled_by(spreads.size, at => Fraction(weights.parts[at], spreads[at].whole))
  )
  rows =
    List.filled_by(spreads.size, at => spreads[at].parts.map(part => part.mul(factors.tops[at])))
  Prior { rows, scale: factors.bottom.mul(weights.whole), square_count }
}

pub spec fn Prior.of_square(self, square: Int) -> Int { column_total(@rows, square) }

spec fn column_total(rows: [List<Nat>], square: Int) -> Int {
  rows.sum(row => if 0 <= square < row.size { row[square].value() } else { 0 })
}

fn Prior.square_total(self, square: Size) -> Nat {
  require square < @square_count
  claim result.value() == @of_square(square)

  odds.total(@rows.map(row => row[square]))
}

// The chance that every dive would come up empty, times both scales.
pub spec fn Prior.missed(self, covered: Coverage) -> Int { @rows.sum(row => covered.missed(row)) }

// Where the wreck is, and which account is the true one.
pub data Belief { squares: Odds, accounts: Odds }

// Returns none if the dives rule out every square.
pub fn after_dives(prior: Prior, covered: Coverage) -> Belief? {
  require covered.misses.size == prior.square_count

  // Bayes' rule: each chance is in proportion to what it was before, times the chance that the
  // dives would all have come up empty.
  claim if result is some(belief) {
    belief.squares.parts.size == prior.square_count and every square, part in belief.squares.parts {
      part.value() == prior.of_square(square) * covered.misses[square].value()
    }
  }

  claim if result is some(belief) {
    belief.accounts.parts.size == prior.rows.size and every account, row in prior.rows {
      belief.accounts.parts[account].value() == covered.missed(row)
    }
  }

  claim if result is some(belief) {
    belief.squares.whole.value() == prior.missed(covered)
      and belief.accounts.whole.value() == prior.missed(covered)
  }

  // No square loses its last chance unless the dives were certain to see the wreck there.
  claim if result is some(belief) {
    every square, part in belief.squares.parts {
      (part.value() == 0) == is_ruled_out(prior, covered, square)
    }
  }

  claim (result is none)
    == every square in 0..prior.square_count { is_ruled_out(prior, covered, square) }

  misses = covered.misses
  squares = try Odds.of_parts(
    List.filled_by(misses.size, square => prior.square_total(square).mul(misses[square]))
  )
  totals = prior.rows.map(row => odds.weighted_total(row, misses))

  // Some square has a chance, so some account has too, and the panic below can't happen.
  prove any square in 0..misses.size { prior.of_square(square) > 0 and misses[square].value() > 0 }

  accounts = Odds.of_parts(totals) else panic("a square that has a chance got it from some account")
  prove squares.whole.value() == prior.missed(covered) by {
    missed_by_squares(prior.rows, covered)
    whole_by_squares(squares.parts, prior.rows, misses, misses.size)
  }

  Belief { squares, accounts }
}

pub spec fn is_ruled_out(prior: Prior, covered: Coverage, square: Int) -> Bool {
  prior.of_square(square) == 0 or covered.is_certain(square)
}
