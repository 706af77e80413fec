// When an old contract can end, what it costs until then, and who keeps it alive.
import ./units { Money, MoveId, Plan, Wave }

// The number of quarters for which a contract renews.
pub type Term = u16 where it >= 1

// A contract may end on the last day of `earliest_end`, and of every `term`th quarter after that.
pub data Contract {
  name: Text,
  cost_per_quarter: Money,
  earliest_end: i32,  // Counted like a Wave, but negative if it's before the first one.
  term: Term,
  users: List<MoveId>,
}

pub data Charge {
  // The last quarter that's paid for.
  end: Wave,
  cost: Money,
  // The permitted end before `end`, if the programme had started by then.
  missed_end: Wave?,
  // The users who leave after `missed_end`.
  stragglers: List<MoveId>,
}

pub spec fn Contract.may_end(self, quarter: Int) -> Bool {
  quarter >= @earliest_end and (quarter - @earliest_end) % @term == 0
}

// A user leaves on the first day of its wave, so it's gone by the end of that quarter.
pub spec fn Contract.is_unused_after(self, plan: Plan, quarter: Int) -> Bool {
  every user in @users { user < plan.size and plan[user] <= quarter }
}

pub spec fn Contract.is_charged(self, plan: Plan, charge: Charge) -> Bool {
  @may_end(charge.end)
    and @is_unused_after(plan, charge.end)
    and (every earlier in 0..charge.end {
      not (@may_end(earlier) and @is_unused_after(plan, earlier))
    })
    and charge.cost == (charge.end + 1) * @cost_per_quarter
}

// The missed end is the latest permitted one before the end, and the stragglers are the users who
// leave after it.
pub spec fn Contract.names_stragglers(self, plan: Plan, charge: Charge) -> Bool {
  missed = charge.missed_end
    else return charge.stragglers.is_empty()
      and every earlier in 0..charge.end { not @may_end(earlier) }

  missed < charge.end
    and @may_end(missed)
    and (every between in missed + 1..charge.end { not @may_end(between) })
    and charge.stragglers == @users.filter(user => user < plan.size and plan[user] > missed)
}

pub fn Contract.first_end_from(self, wave: Wave) -> Wave {
  claim result >= wave and @may_end(result)
  claim every earlier in wave..result { not @may_end(earlier) }

  if wave <= @earliest_end { return Int(@earliest_end) }
  wave + (@earliest_end - wave).floor_mod(@term)
}

fn Contract.end_before(self, end: Wave) -> Wave? {
  proved require @may_end(end)
  claim if result is some(before) { before == end - @term and @may_end(before) }
  claim every earlier in 0..end {
    if @may_end(earlier) { result is some(before) and earlier <= before }
  }

  if end - @term >= max(Int(@earliest_end), 0) { end - @term } else { none }
}

pub fn Contract.charge(self, plan: Plan) -> Charge {
  require every user in @users { user < plan.size }

  // It ends on the first permitted date on which nobody is left, and is paid for until then.
  claim @is_charged(plan, result)

  claim @names_stragglers(plan, result)

  // A renewal is never paid for without someone to name as the reason.
  claim if result.missed_end is not none { not result.stragglers.is_empty() }

  var last_leaves: Wave = 0
  for user in @users { last_leaves = max(last_leaves, plan[user]) }

  end = @first_end_from(last_leaves)
  missed_end = @end_before(end)
  stragglers: List<MoveId> = if missed_end is some(missed) {
    @users.filter(user => plan[user] > missed)
  } else {
    []
  }

  Charge { end, cost: (end + 1) * @cost_per_quarter, missed_end, stragglers }
}

// What the planner is told about stragglers is true. `tried` is the charge under any `other` plan.
pub proof fn Contract.stragglers_decide_the_end(
  self,
  plan: Plan,
  now: Charge,
  other: Plan,
  tried: Charge,
) {
  require @is_charged(plan, now), @names_stragglers(plan, now), @is_charged(other, tried)

  // It can't end on the date that it missed unless each straggler moves earlier.
  claim if now.missed_end is some(missed) and tried.end <= missed {
    every late in now.stragglers { other[late] < plan[late] }
  }

  // If they all move by then, nobody else has to.
  spec others_stay = every user in @users { now.stragglers.has(user) or other[user] == plan[user] }
  claim if now.missed_end is some(missed) and others_stay {
    if every late in now.stragglers { other[late] <= missed } { tried.end <= missed }
  }
}
