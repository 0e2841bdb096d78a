// What's proved of a search as it was entered, with a theorem for each rule. Nothing has to call
// these, since `stet prove` proves each one for every search.
part of search

pub proof fn odds_follow_the_dives(entered: Search) {
  // They come from Bayes' rule, which doesn't see which squares are closed or promised.
  claim if entered.outlook() returns outlook {
    belief.after_dives(entered.prior(), entered.coverage()) == outlook.belief
  }

  // Only a square that's ruled out loses its chance, whether it's closed or not.
  claim if entered.outlook() returns outlook {
    outlook.belief.squares.parts.size == entered.bay.columns * entered.bay.rows
      and every square, part in outlook.belief.squares.parts {
        (part.value() == 0) == entered.is_ruled_out(square)
      }
  }
}

// Entering the same dives in another order, or closing or promising other squares, changes none
// of the odds.
pub proof fn order_closing_and_promises_are_ignored(first: Search, second: Search) {
  require is_permutation(first.empty_dives, second.empty_dives)
  require first.bay == second.bay, first.sight == second.sight
  require first.accounts == second.accounts, first.weights == second.weights
  claim if first.outlook() returns one and second.outlook() returns other {
    one.belief == other.belief
  }

  claim if first.searched() returns one and second.searched() returns other { one == other }

  // So one is refused just when the other is.
  claim every square: Size { first.is_ruled_out(square) == second.is_ruled_out(square) }

  dive.shuffling_keeps_the_parts(first.empty_dives, second.empty_dives)
  coverage.order_is_ignored(
    dive.parts_of(first.empty_dives),
    dive.parts_of(second.empty_dives),
    first.sight.misses.size,
  )
}

// The odds that `show` prints agree with how well `searched` says that we've looked.
pub proof fn reports_agree(entered: Search) {
  claim if entered.outlook() returns outlook and entered.searched() returns searched {
    searched.agrees_on_squares(outlook.belief.squares, entered.prior())
      and searched.agrees_on_accounts(outlook.belief.accounts, entered.weights)
  }
}

// now × (1 − in_all) = first × (1 − own), multiplied through by the four bottoms.
spec fn agrees(
  now: Odds,
  outcome: Int,
  in_all: Fraction,
  first_top: Int,
  first_bottom: Int,
  own: Fraction,
) -> Bool {
  0 <= outcome < now.parts.size
    and now.parts[outcome].value() * (in_all.bottom.value() - in_all.top.value())
        * (first_bottom * own.bottom.value())
      == first_top * (own.bottom.value() - own.top.value())
        * (now.whole.value() * in_all.bottom.value())
}

pub spec fn Searched.agrees_on_squares(self, now: Odds, prior: Prior) -> Bool {
  @squares.size == now.parts.size and every square, own in @squares {
    agrees(now, square, @in_all, prior.of_square(square), prior.scale.value(), own)
  }
}

pub spec fn Searched.agrees_on_accounts(self, now: Odds, weights: Odds) -> Bool {
  @accounts.size == weights.parts.size and every account, own in @accounts {
    agrees(now, account, @in_all, weights.parts[account].value(), weights.whole.value(), own)
  }
}

// The plan is made from the updated odds, all the open squares, all the dives left and the promises
// that are still to be kept. So what's claimed below of the prospects holds of the search itself.
pub proof fn prospects_match_the_search(entered: Search) {
  claim if entered.outlook() returns outlook {
    outlook.prospects.squares == outlook.belief.squares
      and outlook.prospects.sight == entered.sight
      and outlook.prospects.dives_left == entered.total_dives - entered.empty_dives.size
      and every square, is_closed in outlook.prospects.closed {
        is_closed == entered.closed.has(square)
      }
  }

  claim if entered.outlook() returns outlook {
    every square, is_promised in outlook.prospects.still_promised {
      is_promised == entered.is_still_promised(square)
    }
  }
}

// It has no dive in a closed square, and no more dives than are left.
pub proof fn plan_is_allowed(entered: Search) {
  claim if entered.outlook() returns outlook {
    every square, dives in outlook.plan { dives == 0 or not entered.closed.has(square) }
  }

  claim if entered.outlook() returns outlook {
    entered.empty_dives.size + outlook.plan.sum() <= entered.total_dives
  }

  claim if entered.outlook() returns outlook { outlook.prospects.allows(outlook.plan) }
}

pub proof fn plan_is_best(entered: Search) {
  // No other plan that keeps the promises is likelier to find the wreck.
  claim if entered.outlook() returns outlook {
    every rival: List<Size> {
      if outlook.prospects.allows(rival) and outlook.prospects.keeps_promises(rival) {
        outlook.prospects.success(rival) <= outlook.prospects.success(outlook.plan)
      }
    }
  }

  // What `best_plan` claims of ties and spare dives holds of it too.
  claim if entered.outlook() returns outlook { outlook.plan == outlook.prospects.best_plan() }
}

pub proof fn plan_keeps_promises(entered: Search) {
  claim if entered.outlook() returns outlook { outlook.prospects.keeps_promises(outlook.plan) }

  // An open square's promise is never passed over for a spare dive, a second dive in some square,
  // or a dive that nobody was promised.
  claim if entered.outlook() returns outlook {
    every square, dives in outlook.plan {
      if dives == 0 and entered.is_still_promised(square) and not entered.closed.has(square) {
        entered.empty_dives.size + outlook.plan.sum() == entered.total_dives
          and every other, others in outlook.plan {
            others == 0 or (others == 1 and entered.is_still_promised(other))
          }
      }
    }
  }
}

pub proof fn unplanned_promises_are_listed(entered: Search) {
  // A square that's still promised has a dive or is listed as unplanned, and never both. No other
  // square is listed, and the list is in reading order.
  claim if entered.outlook() returns outlook {
    every square, dives in outlook.plan {
      outlook.unplanned.any(each => each.square == square)
        == (entered.is_still_promised(square) and dives == 0)
    }
  }

  claim if entered.outlook() returns outlook {
    every at in 1..outlook.unplanned.size {
      outlook.unplanned[at - 1].square < outlook.unplanned[at].square
    }
  }

  // The reason is "closed" just when the square is.
  claim if entered.outlook() returns outlook {
    every each in outlook.unplanned {
      each.square < outlook.plan.size
        and (each.obstacle is :closed) == entered.closed.has(each.square)
    }
  }

  // We're never told that the dives are too few when they could have kept every open promise.
  claim if entered.outlook() returns outlook
      and outlook.unplanned.any(each => each.obstacle is :too_few_dives) {
    every rival: List<Size> {
      not (outlook.prospects.allows(rival) and outlook.prospects.has_every_owed_dive(rival))
    }
  }
}

pub proof fn next_dive_is_best(entered: Search) {
  // It's the best single dive in the plan, and in any open square unless dives are owed.
  claim if entered.outlook() returns outlook and outlook.next is some(next) {
    outlook.prospects.is_best_dive_in(outlook.plan, next)
      and (not outlook.prospects.owes_nothing() or outlook.prospects.is_best_dive(next))
  }

  // There's one just when the plan has a dive, which it has whenever one could find the wreck or
  // keep a promise.
  claim if entered.outlook() returns outlook {
    (outlook.next is none) == every dives in outlook.plan { dives == 0 }
  }

  claim if entered.outlook() returns outlook {
    (outlook.next is none)
      == (outlook.prospects.dives_left == 0 or every square in 0..outlook.plan.size {
        not outlook.prospects.has_hope(square, 0) and not outlook.prospects.is_owed_a_dive(square)
      })
  }
}
