// Allocates the remaining dives so that they're as likely as possible to find the wreck.
part proofs/plan

import big { Nat }
import ./detection { Detection, all_miss }
import ./fraction { Fraction }
import ./odds { Odds }

// All that a plan depends on. Each list has an item for each square.
pub data Prospects {
  squares: Odds,
  sight: Detection,
  closed: List<Bool>,
  still_promised: List<Bool>,  // there's a promise that no dive has kept yet
  dives_left: Size,
}
  where sight.misses.size == squares.parts.size
    and closed.size == squares.parts.size
    and still_promised.size == squares.parts.size

// The chance that `dives` dives in this square find the wreck: it's there, and they don't all miss.
// It's multiplied by `denominator`, which is the same for every square and every plan.
pub spec fn Prospects.found(self, square: Int, dives: Int) -> Int {
  if not 0 <= square < @closed.size { return 0 }
  scale = @sight.scale.value()
  missed = all_miss(@sight.misses[square].value(), scale, dives, @dives_left)
  @squares.parts[square].value() * (big.power(scale, @dives_left) - missed)
}

pub spec fn Prospects.denominator(self) -> Int {
  @squares.whole.value() * big.power(@sight.scale.value(), @dives_left)
}

// A plan is the number of dives in each square.
pub spec fn Prospects.success(self, plan: [Size]) -> Int {
  range_list(0, plan.size).sum(square => @found(square, plan[square]))
}

pub spec fn Prospects.allows(self, plan: [Size]) -> Bool {
  plan.size == @closed.size
    and plan.sum() <= @dives_left
    and every square, dives in plan { dives <= @dives_left and (dives == 0 or not @closed[square]) }
}

// A square that's still promised is owed one dive, as long as it's open.
pub spec fn Prospects.is_owed_a_dive(self, square: Int) -> Bool {
  0 <= square < @closed.size and @still_promised[square] and not @closed[square]
}

// With this many dives here, the one that's owed is still to come.
pub spec fn Prospects.awaits_owed_dive(self, square: Int, dives: Int) -> Bool {
  dives == 0 and @is_owed_a_dive(square)
}

// With this many dives here, the square has the one that it's owed and no other.
pub spec fn Prospects.has_only_owed_dive(self, square: Int, dives: Int) -> Bool {
  dives == 1 and @is_owed_a_dive(square)
}

// Each square that's owed a dive has one, unless the dives ran out on other such squares.
pub spec fn Prospects.keeps_promises(self, plan: [Size]) -> Bool {
  @has_every_owed_dive(plan) or @spends_all_on_promises(plan)
}

pub spec fn Prospects.has_every_owed_dive(self, plan: [Size]) -> Bool {
  every square, dives in plan { not @awaits_owed_dive(square, dives) }
}

pub spec fn Prospects.spends_all_on_promises(self, plan: [Size]) -> Bool {
  plan.sum() == @dives_left
    and every square, dives in plan { dives == 0 or @has_only_owed_dive(square, dives) }
}

pub spec fn Prospects.owes_nothing(self) -> Bool {
  every square in 0..@closed.size { not @is_owed_a_dive(square) }
}

// What a square's first, second or later dive adds to the chance of finding the wreck.
pub spec fn Prospects.added_by(self, square: Int, dive: Int) -> Int {
  @found(square, dive) - @found(square, dive - 1)
}

// After this many dives here, one more may be made and could find the wreck: the wreck may be here,
// it can be seen, and an earlier dive wouldn't have been certain to see it.
pub spec fn Prospects.has_hope(self, square: Int, dives: Int) -> Bool {
  0 <= square < @closed.size
    and not @closed[square]
    and @squares.parts[square].value() > 0
    and @sight.misses[square].value() < @sight.scale.value()
    and (dives == 0 or not @sight.is_certain(square))
}

// The chance that the wreck is in this square and one dive sees it, times a scale that all share.
pub spec fn Prospects.one_dive(self, square: Int) -> Int {
  if not 0 <= square < @closed.size { return 0 }
  @squares.parts[square].value() * (@sight.scale.value() - @sight.misses[square].value())
}

// A single dive here is better than one in the other square, or as good and no later in the bay.
pub spec fn Prospects.comes_before(self, square: Int, other: Int) -> Bool {
  @one_dive(other) < @one_dive(square)
    or (@one_dive(other) == @one_dive(square) and square <= other)
}

// A single dive here could find the wreck. No open square is better, and no earlier one is as good.
pub spec fn Prospects.is_best_dive(self, square: Int) -> Bool {
  @has_hope(square, 0)
    and every other, is_closed in @closed { is_closed or @comes_before(square, other) }
}

pub spec fn Prospects.is_best_dive_in(self, plan: [Size], square: Int) -> Bool {
  0 <= square < plan.size
    and plan[square] > 0
    and every other, dives in plan { dives == 0 or @comes_before(square, other) }
}

// Gives each dive in turn to the square where it adds most, or the first of several that tie. While
// any squares are owed a dive, it chooses among just those. That is the best plan, because a
// square's next dive never adds more than its last one did. Dives that would add nothing are left
// out, unless they're owed.
pub fn Prospects.best_plan(self) -> List<Size> {
  claim @allows(result) and @keeps_promises(result)
  claim every rival: List<Size> {
    if @allows(rival) and @keeps_promises(rival) { @success(rival) <= @success(result) }
  }

  // No promise is broken that could have been kept.
  claim every rival: List<Size> {
    if @allows(rival) and @has_every_owed_dive(rival) { @has_every_owed_dive(result) }
  }

  // Only an owed dive is assigned in vain, and none is left spare while it could find the wreck.
  claim every square, dives in result {
    dives == 0 or @has_only_owed_dive(square, dives) or @has_hope(square, dives - 1)
  }

  claim result.sum() == @dives_left
    or every square, dives in result { not @has_hope(square, dives) }

  // A tie goes to the first square, so moving a dive to an earlier one always makes the plan worse,
  // or keeps fewer promises.
  claim every square, dives in result {
    dives == 0 or every earlier in 0..square {
      @closed[earlier]
        or (@has_only_owed_dive(square, dives) and not @awaits_owed_dive(earlier, result[earlier]))
        or @added_by(earlier, result[earlier] + 1) < @added_by(square, dives)
    }
  }

  // Unless dives are owed, a plan that has any has the best single one.
  claim if @owes_nothing() {
    result.sum() == 0 or any square, dives in result { dives > 0 and @is_best_dive(square) }
  }

  var plan = List.filled(@closed.size, Size(0)), used: Size = 0
  var gains = @first_gains()
  var waiting =
    List.filled_by(@closed.size, square => @still_promised[square] and not @closed[square])
  loop {
    invariant used == plan.sum() and used <= @dives_left
    invariant every square, dives in plan { dives <= used and (dives == 0 or not @closed[square]) }
    invariant every square, gain in gains { gain.value() == @gain(square, plan[square]) }
    invariant every square, is_waiting in waiting {
      is_waiting == @awaits_owed_dive(square, plan[square])
    }

    // So the plan is always the best one for the dives that it has used.
    invariant @puts_owed_dives_first(plan) and @no_move_helps(plan) and @has_best_first_dive(plan)

    best = first_largest(gains, square => waiting[square])
    if used == @dives_left or (gains[best].is_zero() and not waiting[best]) {
      proof finished_plan_is_best(self, plan, best)
      proof finished_plan_wastes_nothing(self, plan)
      proof finished_plan_breaks_ties_in_order(self, plan)
      return plan
    }

    proof first_dive_is_best(self, plan, best)
    proof gain_shrinks(self, best, plan[best])
    gains[best] = fraction.divide_exactly(gains[best].mul(@sight.misses[best]), @sight.scale)
    waiting[best] = false
    plan[best] += 1
    used += 1
  }
}

// Returns the square in the plan where a single dive is likeliest to find the wreck, or the first
// of several that tie.
pub fn Prospects.next_square(self, plan: [Size]) -> Size? {
  require plan.size == @closed.size
  claim (result is none) == every dives in plan { dives == 0 }
  claim if result is some(next) { @is_best_dive_in(plan, next) }

  chances = List.filled_by(plan.size, square => @count_one_dive(square))
  best = first_largest(chances, square => plan[square] > 0)
  if plan[best] > 0 { best } else { none }
}

// A square that's still promised but has no dive in the plan, and why.
pub data Unplanned { square: Size, obstacle: Obstacle }
pub type Obstacle = closed | too_few_dives

// The reasons are only true of a plan that keeps all the promises that it can.
pub fn Prospects.unplanned(self, plan: [Size]) -> List<Unplanned> {
  require plan.size == @closed.size
  claim every square, dives in plan {
    result.any(each => each.square == square) == (@still_promised[square] and dives == 0)
  }

  claim every each in result {
    each.square < plan.size and (each.obstacle is :closed) == @closed[each.square]
  }

  claim every at in 1..result.size { result[at - 1].square < result[at].square }

  var left_out = List<Unplanned>()
  for square, dives in plan {
    if @still_promised[square] and dives == 0 {
      obstacle: Obstacle = if @closed[square] { :closed } else { :too_few_dives }
      left_out.push(Unplanned { square, obstacle })
    }
  }

  left_out
}

// Returns the chance that this many dives in this square find the wreck.
pub fn Prospects.chance_in(self, square: Size, dives: Size) -> Fraction {
  require square < @closed.size, dives <= @dives_left
  claim result.top.value() == @found(square, dives) and result.bottom.value() == @denominator()
  claim never panics except ["deep recursion"]
  claim terminates

  Fraction(@count_found(square, dives), @squares.whole.mul(@sight.scale.pow(@dives_left)))
}

// Returns the chance that some dive of the plan finds the wreck.
pub fn Prospects.chance_of(self, plan: [Size]) -> Fraction {
  require plan.size == @closed.size, plan.all(dives => dives <= @dives_left)
  claim result.top.value() == @success(plan) and result.bottom.value() == @denominator()
  claim never panics except ["deep recursion"]
  claim terminates

  found = List.filled_by(plan.size, square => @count_found(square, plan[square]))
  Fraction(odds.total(found), @squares.whole.mul(@sight.scale.pow(@dives_left)))
}

fn Prospects.count_found(self, square: Size, dives: Size) -> Nat {
  require square < @closed.size, dives <= @dives_left
  claim result.value() == @found(square, dives)

  if dives == 0 { return Nat.zero() }  // This is most squares, and saves their two powers.
  missed = @sight.all_miss(square, dives, @dives_left)
  proof detection.missing_is_at_most_certain(
    @sight.misses[square].value(),
    @sight.scale.value(),
    dives,
    @dives_left,
  )
  seen = @sight.scale.pow(@dives_left).checked_sub(missed) else panic("no chance is over one")
  @squares.parts[square].mul(seen)
}

fn Prospects.count_one_dive(self, square: Size) -> Nat {
  require square < @closed.size
  claim result.value() == @one_dive(square)

  hit = @sight.scale.checked_sub(@sight.misses[square]) else panic("no miss is over the scale")
  @squares.parts[square].mul(hit)
}

fn Prospects.first_gains(self) -> List<Nat> {
  claim result.size == @closed.size
  claim every square, gain in result { gain.value() == @gain(square, 0) }

  certainty = @sight.scale.pow(@dives_left)
  List.filled_by(@closed.size, square => {
    if @closed[square] { Nat.zero() } else { @count_one_dive(square).mul(certainty) }
  })
}

// If any of the numbers are preferred, this chooses among just those.
fn first_largest(numbers: [Nat], is_preferred: fn(Size) -> Bool) -> Size {
  require numbers.size > 0
  claim result < numbers.size
  claim every at, number in numbers {
    if is_preferred(at) != is_preferred(result) {
      is_preferred(result)
    } else {
      number.value() < numbers[result].value()
        or (number.value() == numbers[result].value() and result <= at)
    }
  }

  var best: Size = 0
  for at, number in numbers {
    is_better = if is_preferred(at) == is_preferred(best) {
      number.compare(numbers[best]) > 0
    } else {
      is_preferred(at)
    }

    if is_better { best = at }
  }

  best
}
