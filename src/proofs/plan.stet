// Why giving each dive to the square where it adds most makes the best plan.
part of plan

// What one more dive adds to `found` in a square that has `dives` already, times the scale of the
// misses. A closed square has nothing to offer.
spec fn Prospects.gain(self, square: Int, dives: Int) -> Int {
  if not 0 <= square < @closed.size or @closed[square] { return 0 }
  scale = @sight.scale.value()
  miss = @sight.misses[square].value()
  @squares.parts[square].value() * (scale - miss) * all_miss(miss, scale, dives, @dives_left)
}

// This and the next two hold of the plan after each dive that `best_plan` hands out. A dive that
// isn't owed comes after all that are, and only if it adds something.
spec fn Prospects.puts_owed_dives_first(self, plan: [Size]) -> Bool {
  every square, dives in plan {
    dives == 0
      or @has_only_owed_dive(square, dives)
      or (@gain(square, dives - 1) > 0 and @has_every_owed_dive(plan))
  }
}

// Moving one dive to another square wouldn't help, unless it kept fewer promises.
spec fn Prospects.no_move_helps(self, plan: [Size]) -> Bool {
  every square, dives in plan {
    dives == 0 or every other, others in plan {
      (@has_only_owed_dive(square, dives) and not @awaits_owed_dive(other, others))
        or @gain(other, others) < @gain(square, dives - 1)
        or (@gain(other, others) == @gain(square, dives - 1) and square <= other)
    }
  }
}

// Unless dives are owed, the first went to the best square, and no dive is ever taken back.
spec fn Prospects.has_best_first_dive(self, plan: [Size]) -> Bool {
  not @owes_nothing()
    or plan.sum() == 0
    or any square, dives in plan { dives > 0 and @is_best_dive(square) }
}

// One more dive would go to `best`: a square that awaits one comes first, then the largest gain,
// and then the earliest square.
spec fn Prospects.is_next_in_line(self, plan: [Size], best: Int) -> Bool {
  0 <= best < plan.size and every square, dives in plan {
    if @awaits_owed_dive(square, dives) != @awaits_owed_dive(best, plan[best]) {
      @awaits_owed_dive(best, plan[best])
    } else {
      @gain(square, dives) < @gain(best, plan[best])
        or (@gain(square, dives) == @gain(best, plan[best]) and best <= square)
    }
  }
}

proof fn gain_shrinks(given: Prospects, square: Int, dives: Int) {
  require 0 <= square < given.closed.size, 0 <= dives < given.dives_left
  claim given.gain(square, dives + 1) * given.sight.scale.value()
    == given.gain(square, dives) * given.sight.misses[square].value()
  claim given.gain(square, dives + 1) <= given.gain(square, dives)

  detection.one_more_miss(
    given.sight.misses[square].value(),
    given.sight.scale.value(),
    dives,
    given.dives_left,
  )
}

proof fn gain_is_what_a_dive_adds(given: Prospects, square: Int, dives: Int) {
  require 0 <= square < given.closed.size, not given.closed[square], 0 <= dives < given.dives_left
  claim given.sight.scale.value() * given.found(square, dives + 1)
    == given.sight.scale.value() * given.found(square, dives) + given.gain(square, dives)
}

proof fn gain_is_hope(given: Prospects, square: Int, dives: Int) {
  require 0 <= square < given.closed.size, 0 <= dives <= given.dives_left
  claim (given.gain(square, dives) > 0) == given.has_hope(square, dives)
}

proof fn first_dive_is_best(given: Prospects, plan: [Size], best: Int) {
  require given.allows(plan), given.is_next_in_line(plan, best)
  claim if plan.sum() == 0 and given.owes_nothing() and given.gain(best, 0) > 0 {
    given.is_best_dive(best)
  }

  gain_is_hope(given, best, 0)
  certainty = big.power(given.sight.scale.value(), given.dives_left)
  prove every other, is_closed in given.closed {
    is_closed or given.gain(other, 0) == given.one_dive(other) * certainty
  }
}

proof fn earlier_squares_add_less(given: Prospects, plan: [Size], square: Int) {
  require given.allows(plan), 0 <= square < plan.size, plan[square] > 0
  claim every earlier in 0..square {
    given.closed[earlier]
      or given.gain(earlier, plan[earlier]) >= given.gain(square, plan[square] - 1)
      or given.added_by(earlier, plan[earlier] + 1) < given.added_by(square, plan[square])
  } by {
    if not given.closed[earlier] { gain_is_what_a_dive_adds(given, earlier, plan[earlier]) }
  }
}

proof fn finished_plan_breaks_ties_in_order(given: Prospects, plan: [Size]) {
  require given.allows(plan), given.no_move_helps(plan)
  claim every square, dives in plan {
    dives == 0 or every earlier in 0..square {
      given.closed[earlier]
        or (given.has_only_owed_dive(square, dives)
          and not given.awaits_owed_dive(earlier, plan[earlier]))
        or given.added_by(earlier, plan[earlier] + 1) < given.added_by(square, dives)
    }
  } by {
    if dives > 0 { earlier_squares_add_less(given, plan, square) }
  }
}

proof fn finished_plan_wastes_nothing(given: Prospects, plan: [Size]) {
  require given.allows(plan), given.puts_owed_dives_first(plan)
  claim every square, dives in plan {
    (given.gain(square, dives) > 0) == given.has_hope(square, dives)
      and (dives == 0
        or given.has_only_owed_dive(square, dives)
        or given.has_hope(square, dives - 1))
  } by {
    gain_is_hope(given, square, dives)
  }
}

// The plan is finished when the dives run out, or the next would add nothing and isn't owed. What
// that next dive would add is then a fair price for a dive.
proof fn finished_plan_is_best(given: Prospects, plan: [Size], best: Int) {
  require given.allows(plan), given.puts_owed_dives_first(plan), given.no_move_helps(plan)
  require given.is_next_in_line(plan, best)
  require plan.sum() == given.dives_left
    or (given.gain(best, plan[best]) == 0 and not given.awaits_owed_dive(best, plan[best]))
  claim given.keeps_promises(plan)
  claim every rival: List<Size> {
    if given.allows(rival) and given.has_every_owed_dive(rival) { given.has_every_owed_dive(plan) }
  } by {
    if given.allows(rival)
        and given.has_every_owed_dive(rival)
        and not given.has_every_owed_dive(plan) {
      promises_leave_no_choice(given, rival, plan)
    }
  }

  claim every rival: List<Size> {
    if given.allows(rival) and given.keeps_promises(rival) {
      given.success(rival) <= given.success(plan)
    }
  } by {
    if given.allows(rival) and given.keeps_promises(rival) {
      if given.has_every_owed_dive(plan) and given.spends_all_on_promises(rival) {
        promises_leave_no_choice(given, plan, rival)
      }

      no_rival_is_better(given, plan, rival, given.gain(best, plan[best]))
    }
  }
}

// If the promises take every dive, no other plan can have all the dives that are owed.
proof fn promises_leave_no_choice(given: Prospects, full: [Size], spent: [Size]) {
  require given.allows(full), given.has_every_owed_dive(full)
  require given.allows(spent), given.spends_all_on_promises(spent)
  claim every square, dives in full { spent[square] == dives }
}

// What a square's dives find, less a price for each of them.
spec fn Prospects.profit(self, square: Int, dives: Int, price: Int) -> Int {
  @sight.scale.value() * @found(square, dives) - price * dives
}

// Once a dive adds no more than the price, neither does any later one.
proof fn more_dives_do_not_pay(given: Prospects, square: Int, dives: Int, more: Int, price: Int) {
  require 0 <= square < given.closed.size, not given.closed[square]
  require 0 <= dives <= more <= given.dives_left, given.gain(square, dives) <= price
  decreases more - dives
  claim given.profit(square, more, price) <= given.profit(square, dives, price)

  if dives < more {
    // The next dive adds no more than this one, so it's within the price too.
    gain_shrinks(given, square, dives)
    gain_is_what_a_dive_adds(given, square, dives)
    more_dives_do_not_pay(given, square, dives + 1, more, price)
  }
}

// If the last dive added at least the price, so did every earlier one.
proof fn fewer_dives_do_not_pay(given: Prospects, square: Int, dives: Int, fewer: Int, price: Int) {
  require 0 <= square < given.closed.size, not given.closed[square]
  require 0 <= fewer < dives <= given.dives_left, given.gain(square, dives - 1) >= price
  decreases dives - fewer
  claim given.profit(square, fewer, price) <= given.profit(square, dives, price)

  gain_is_what_a_dive_adds(given, square, dives - 1)
  if fewer < dives - 1 {
    gain_shrinks(given, square, dives - 2)
    fewer_dives_do_not_pay(given, square, dives - 1, fewer, price)
  }
}

// Any dive that the rival adds to the plan is worth at most the price, and any that it takes away
// is worth at least that.
spec fn Prospects.is_fair_price(self, plan: [Size], rival: [Size], price: Int) -> Bool {
  rival.size == plan.size and every square, dives in plan {
    (rival[square] <= dives or @gain(square, dives) <= price)
      and (rival[square] >= dives or @gain(square, dives - 1) >= price)
  }
}

// At this price, the plan makes as much profit in each square. A rival can't save on the price,
// either because the plan has as many dives as are allowed or because they're free.
proof fn no_rival_is_better(given: Prospects, plan: [Size], rival: [Size], price: Int) {
  require given.allows(plan), given.allows(rival)
  require price == 0 or (price > 0 and plan.sum() == given.dives_left)
  require given.is_fair_price(plan, rival, price)
  claim given.success(rival) <= given.success(plan)

  profit_so_far(given, plan, rival, price, plan.size)
  scaling_keeps_order(rival.sum(), plan.sum(), price)
  scaling_keeps_order(given.success(rival), given.success(plan), given.sight.scale.value())
}

spec fn Prospects.profit_up_to(self, plan: [Size], price: Int, end: Int) -> Int {
  if not 0 <= end <= plan.size { return 0 }
  @sight.scale.value() * range_list(0, end).sum(square => @found(square, plan[square]))
    - price * plan[..end].sum()
}

proof fn profit_of_next_square(given: Prospects, plan: [Size], price: Int, square: Int) {
  require 0 <= square < plan.size
  claim given.profit_up_to(plan, price, square + 1)
    == given.profit_up_to(plan, price, square) + given.profit(square, plan[square], price)
}

proof fn profit_so_far(given: Prospects, plan: [Size], rival: [Size], price: Int, end: Int) {
  require given.allows(plan), given.allows(rival), 0 <= end <= plan.size
  require given.is_fair_price(plan, rival, price)
  decreases end
  claim given.profit_up_to(rival, price, end) <= given.profit_up_to(plan, price, end)

  if end > 0 {
    square = end - 1
    profit_so_far(given, plan, rival, price, square)
    profit_of_next_square(given, plan, price, square)
    profit_of_next_square(given, rival, price, square)
    if rival[square] > plan[square] {
      more_dives_do_not_pay(given, square, plan[square], rival[square], price)
    } else if rival[square] < plan[square] {
      fewer_dives_do_not_pay(given, square, plan[square], rival[square], price)
    }
  }
}
