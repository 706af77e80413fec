// The plans that have been saved under a name.
import ./assessment { Assessment, assess }
import ./programme { Programme }
import ./stored_plan { StoredPlan }
import ./units { Plan }

// `stored` is written back just as it was read, so that a slip in the programme's file can't spoil
// it. The other fields are what it comes to under the present programme.
pub data SavedPlan { stored: StoredPlan, plan: Plan, adjusted: Size, assessment: Assessment }

pub fn SavedPlan.new(programme: Programme, take stored: StoredPlan) -> SavedPlan {
  claim identical(result.stored, old stored)
  claim result.assessment == assess(programme, result.plan)

  restored = stored.restore(programme)
  plan = restored.named.plan
  SavedPlan { stored, plan, adjusted: restored.adjusted, assessment: assess(programme, plan) }
}

pub data Shelf { plans: List<Frozen<SavedPlan>> }

pub fn Shelf.find(self, name: Str) -> Size? {
  @plans.find_where(saved => saved.stored.name == name)
}

// Adds the plan, or replaces the one that has its name. Returns its position.
pub fn Shelf.put(edit self, take saved: SavedPlan) -> Size {
  claim result < @plans.size and identical(@plans[result].value, old saved)

  // No plan with another name is lost or changed.
  claim every at, before in old @plans {
    if before.stored.name != (old saved).stored.name {
      at < @plans.size and identical(@plans[at], before)
    }
  }

  if @find(saved.stored.name) is some(at) {
    @plans[at] = Frozen.of(saved)
    return at
  }

  @plans.push(Frozen.of(saved))
  @plans.size - 1
}

// Returns the plans' positions in order of their totals. Of two that tie, the older is first.
pub fn Shelf.cheapest_first(self) -> List<Size> {
  claim result.size == @plans.size and every at in result { at < @plans.size }
  claim every at in 0..@plans.size { result.has(at) }
  claim every rank in 1..result.size {
    @plans[result[rank - 1]].assessment.total <= @plans[result[rank]].assessment.total
  }

  positions: List<Size> = List.filled_by(@plans.size, at => at)
  positions.sorted_by(at => @plans[at].assessment.total)
}
