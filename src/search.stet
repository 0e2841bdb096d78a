// All that the expedition has entered, and what follows from it. search_rules.stet says what's
// proved of a whole search.
part search_rules, proofs/search

import big { Nat }
import ./belief { Belief, Prior }
import ./coverage { Coverage }
import ./detection { Detection }
import ./dive { Dive, Part }
import ./fraction { Fraction }
import ./grid { Grid }
import ./odds { Odds }
import ./plan { Prospects, Unplanned }

// `spread` says where the wreck is if this account is the true one.
pub data Account { name: Text, spread: Odds }

pub data Search {
  bay: Grid,
  sight: Detection,
  accounts: List<Account>,
  weights: Odds,              // of the accounts, before any dive
  closed: List<Size>,         // squares that mustn't be dived
  ever_promised: List<Size>,  // squares that we've promised to visit, even if we now have
  empty_dives: List<Dive>,    // each dive that found nothing
  total_dives: Size,          // those that have been made, and those that are left
}
  where weights.parts.size == accounts.size
    and empty_dives.size <= total_dives
    and sight.misses.size == bay.square_count()
    and accounts.all(account => account.spread.parts.size == sight.misses.size)
    and closed.all(square => square < sight.misses.size)
    and ever_promised.all(square => square < sight.misses.size)
    and empty_dives.all(made => made.parts.all(part => part.square < sight.misses.size))

// Where the search stands, and what to do next. `plan` counts each square's dives, and `next` is
// the square to begin with.
pub data Outlook {
  belief: Belief,
  prospects: Prospects,
  plan: List<Size>,
  next: Size?,
  unplanned: List<Unplanned>,
}

// The dives have ruled out every square, so something that was entered is wrong.
pub data Contradiction {}

pub fn Search.outlook(self) -> Outlook {
  // A search is refused if its dives leave no square a chance, and never otherwise.
  claim fails == every square in 0..@bay.columns * @bay.rows { @is_ruled_out(square) }

  // Nor is it refused by a panic. The exceptions are for the library of big numbers, whose `gcd`
  // isn't proved to give a divisor, and which recurses to multiply and divide.
  claim never panics except [fraction.divide_exactly, "deep recursion"]

  // It always comes to an answer, though a huge number of dives takes very long.
  claim terminates

  updated = belief.after_dives(@prior(), @coverage()) else fail Contradiction {}
  prospects = Prospects {
    squares: updated.squares,
    sight: @sight,
    closed: @closed_map(),
    still_promised: @still_promised_map(),
    dives_left: @dives_left(),
  }

  plan = prospects.best_plan()
  Outlook {
    belief: updated,
    next: prospects.next_square(plan),
    unplanned: prospects.unplanned(plan),
    plan,
    prospects,
  }
}

// The chance that the dives so far would have found the wreck: if it lay in each square, if each
// account were true, and by the odds before any dive.
pub data Searched { squares: List<Fraction>, accounts: List<Fraction>, in_all: Fraction }

pub fn Search.searched(self) -> Searched {
  // It refuses just what `outlook` does.
  claim fails == every square in 0..@bay.columns * @bay.rows { @is_ruled_out(square) }

  claim if succeeds and @coverage() returns covered {
    result.squares.size == covered.misses.size and every square, chance in result.squares {
      chance.is_one_minus(covered.misses[square].value(), covered.scale.value())
    }
  }

  claim if succeeds and @coverage() returns covered {
    result.accounts.size == @accounts.size and every number, account in @accounts {
      result.accounts[number].is_one_minus(
        covered.missed(account.spread.parts),
        account.spread.whole.value() * covered.scale.value(),
      )
    }
  }

  claim if succeeds and @prior() returns prior and @coverage() returns covered {
    result.in_all.is_one_minus(prior.missed(covered), prior.scale.value() * covered.scale.value())
  }

  claim if succeeds {
    belief.after_dives(@prior(), @coverage()) is some(now)
      and result.agrees_on_squares(now.squares, @prior())
  }

  claim if succeeds {
    belief.after_dives(@prior(), @coverage()) is some(now)
      and result.agrees_on_accounts(now.accounts, @weights)
  }

  prior = @prior()
  covered = @coverage()
  updated = belief.after_dives(prior, covered) else fail Contradiction {}

  // What Bayes' rule divides by is the chance that every dive would come up empty.
  all_empty = Fraction(copy updated.squares.whole, prior.scale.mul(covered.scale))
  searched = Searched {
    squares: List.filled_by(prior.square_count, square => covered.of_square(square)),
    accounts: @accounts.map(account => covered.of_spread(account.spread)),
    in_all: all_empty.complement(),
  }

  proof squares_agree(searched, updated.squares, prior, covered)
  proof accounts_agree(searched, updated.accounts, self, prior, covered)
  searched
}

pub fn Search.dives_left(self) -> Size { @total_dives - @empty_dives.size }

// Says of each square whether it's closed.
pub fn Search.closed_map(self) -> List<Bool> {
  claim result.size == @bay.columns * @bay.rows
  claim every square, is_closed in result { is_closed == @closed.has(square) }

  var marks = List.filled(@bay.square_count(), false)
  for square in @closed { marks[square] = true }

  marks
}

// Says of each square whether it has a promise that no dive has kept yet.
pub fn Search.still_promised_map(self) -> List<Bool> {
  claim result.size == @bay.columns * @bay.rows
  claim every square, is_promised in result { is_promised == @is_still_promised(square) }

  var marks = List.filled(@bay.square_count(), false)
  for square in @ever_promised { marks[square] = true }
  for at, made in @empty_dives {
    invariant every square, mark in marks {
      mark
        == (@ever_promised.has(square)
          and every done in @empty_dives[..at] { not visits(done.parts, square) })
    }

    spec before = marks
    for place, part in made.parts {
      invariant every square, mark in marks {
        mark == (before[square] and not visits(made.parts[..place], square))
      }

      if not part.was_abandoned() { marks[part.square] = false }
    }
  }

  marks
}

pub fn Search.coverage(self) -> Coverage {
  claim result == Coverage(@sight, dive.parts_of(@empty_dives))
  claim result.misses.size == @bay.columns * @bay.rows
  claim every square in 0..result.misses.size {
    result.is_certain(square) == @had_certain_dive(square)
  }

  Coverage(@sight, dive.parts_of(@empty_dives))
}

// Some account that has weight gives this square a chance.
pub spec fn Search.is_suspected(self, square: Int) -> Bool {
  0 <= square < @sight.misses.size and any number, account in @accounts {
    @weights.parts[number].value() > 0 and account.spread.parts[square].value() > 0
  }
}

// Nobody puts the wreck here, or a dive here would have been certain to see it.
pub spec fn Search.is_ruled_out(self, square: Int) -> Bool {
  not @is_suspected(square) or @had_certain_dive(square)
}

pub spec fn Search.had_certain_dive(self, square: Int) -> Bool {
  any made in @empty_dives {
    any part in made.parts { part.square == square and part.is_certain(@sight) }
  }
}

pub spec fn Search.is_still_promised(self, square: Int) -> Bool {
  0 <= square < @sight.misses.size
    and @ever_promised.has(square)
    and every made in @empty_dives { not visits(made.parts, square) }
}

// One of the parts is in this square, and wasn't entered with a chance of zero.
spec fn visits(parts: [Part], square: Int) -> Bool {
  any part in parts {
    part.square == square and not (part.chance is some(own) and own.top.value() == 0)
  }
}

// What was believed before any dive, from the weights and the accounts as they were entered.
pub fn Search.prior(self) -> Prior {
  claim result.rows.size == @accounts.size and result.square_count == @bay.columns * @bay.rows

  // Each cell is its account's share of the weight, times the chance that it gives the square.
  claim every number, account in @accounts {
    every square, part in account.spread.parts {
      result.rows[number][square].value() * (@weights.whole.value() * account.spread.whole.value())
        == @weights.parts[number].value() * part.value() * result.scale.value()
    }
  }

  claim every square in 0..result.square_count {
    (result.of_square(square) > 0) == @is_suspected(square)
  }

  Prior(@weights, @accounts.map(account => account.spread), @bay.square_count())
}
