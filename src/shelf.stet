// The plans that have been saved under a name.
import ./assessment { Assessment, assess }
import ./programme { Programme }
import ./stored_plan { StoredPlan }
import ./title { TitleEnding }
import ./units { Plan }

// `stored` is written back just as it was read, so that a typo in the programme's file can't spoil
// it. The other fields are what it comes to under the present programme.
pub data SavedPlan { stored: StoredPlan, plan: Plan, adjusted: Size, assessment: Assessment }

pub fn SavedPlan.new(programme: Programme, take stored: StoredPlan) -> SavedPlan {
  claim identical(result.stored, old stored)

  // What's compared is the plan that was stored.
  spec stands_for = (old stored).restore(programme)
  claim result.plan == stands_for.named.plan and result.adjusted == stands_for.adjusted
  claim result.assessment == assess(programme, result.plan)
  claim result.is_fitted_to(programme)

  restored = stored.restore(programme)
  plan = restored.named.plan
  SavedPlan { stored, plan, adjusted: restored.adjusted, assessment: assess(programme, plan) }
}

// Whether `plan` is what was stored, and counts as adjusted just if it had to depart from that.
pub spec fn SavedPlan.is_fitted_to(self, programme: Programme) -> Bool {
  programme.fits(@plan)
    and (every id, move in programme.moves { @plan[id] == @stored.wave_for(move, programme) })
    and (@adjusted == 0) == @stored.agrees_with(programme, @plan)
}

pub fn SavedPlan.title(self) -> Text {
  if @adjusted > 0 { TitleEnding.adjusted.after(@stored.name) } else { @stored.name }
}

pub spec fn SavedPlan.is_in(self, plans: [StoredPlan]) -> Bool {
  any stored in plans { identical(stored, @stored) }
}

pub data RepeatedName { name: Text }

pub type Shelf { pub readonly plans: List<Frozen<SavedPlan>> }
  // A name stands for one plan, so a yes to replacing it can't hit another.
  claim every later in 0..@plans.size {
    every earlier in 0..later { @plans[earlier].stored.name != @plans[later].stored.name }
  }

// Whether it has just these plans, in this order.
pub spec fn Shelf.holds(self, plans: [StoredPlan]) -> Bool {
  @plans.size == plans.size and every at, stored in plans { identical(@plans[at].stored, stored) }
}

// Fails if two of the plans have the same name.
pub fn Shelf.new(programme: Programme, plans: [StoredPlan]) -> Shelf {
  claim if succeeds { result.holds(plans) }
  claim if succeeds {
    every saved in result.plans { saved.is_fitted_to(programme) }
  }

  claim fails == any later in 0..plans.size {
    any earlier in 0..later { plans[earlier].name == plans[later].name }
  }

  var shelf = Shelf { plans: [] }
  for done, stored in plans {
    invariant shelf.plans.size == done
    invariant every at in 0..done { identical(shelf.plans[at].stored, plans[at]) }

    if shelf.find(stored.name) is not none { fail RepeatedName { name: stored.name } }
    shelf.put(SavedPlan(programme, stored))
  }

  shelf
}

pub fn Shelf.find(self, name: Str) -> Size? {
  claim if result is some(at) { at < @plans.size and @plans[at].stored.name == name }
  claim if result is none {
    every saved in @plans { saved.stored.name != name }
  }

  @plans.find_where(saved => saved.stored.name == name)
}

pub fn Shelf.has(self, stored: StoredPlan) -> Bool { @plans.any(saved => saved.stored == stored) }

// Adds the plan, or replaces the one that has its name.
pub fn Shelf.put(edit self, take saved: SavedPlan) {
  // It takes the place of its namesake, or else goes last.
  spec place = (old self).find((old saved).stored.name) else (old @plans).size
  claim @plans.size == max((old @plans).size, place + 1)
  claim identical(@plans[place].value, old saved)

  // No plan with another name is lost or changed.
  claim every at, before in old @plans {
    if before.stored.name != (old saved).stored.name {
      at < @plans.size and identical(@plans[at], before)
    }
  }

  if @find(saved.stored.name) is some(at) {
    @plans[at] = Frozen.of(saved)
  } else {
    @plans.push(Frozen.of(saved))
  }
}

pub fn Shelf.remove(edit self, at: Size) {
  require at < @plans.size

  // That plan goes, and the others stay as they were, in their order.
  claim identical(@plans, (old @plans).without(at))
  claim every saved in @plans { saved.stored.name != (old @plans)[at].stored.name }

  _ = @plans.remove(at)
}

// Returns the plans' positions in order of their totals. Of two that tie, the older is first.
pub fn Shelf.cheapest_first(self) -> List<Size> {
  claim result.size == @plans.size and every at in result { at < @plans.size }
  claim every at in 0..@plans.size { result.has(at) }
  claim every rank in 1..result.size {
    @plans[result[rank - 1]].assessment.total <= @plans[result[rank]].assessment.total
  }

  positions: List<Size> = List.filled_by(@plans.size, at => at)
  positions.sorted_by(at => @plans[at].assessment.total)
}
