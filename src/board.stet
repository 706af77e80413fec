// The plan that's being worked on, with what follows from it and the way back to earlier ones.
part proofs/board

import ./assessment { Assessment, assess }
import ./contracts { Contract }
import ./converters { Converter }
import ./programme { Programme }
import ./units { MoveId, Plan, Wave }

pub data NamedPlan { name: Text, plan: Plan }

// The screen copies its state at every key, so what's large or grows is frozen.
pub type Board {
  pub readonly programme: Frozen<Programme>,
  pub readonly current: NamedPlan,
  pub readonly assessment: Assessment,
  past: List<Frozen<NamedPlan>> = [],
  undone: List<Frozen<NamedPlan>> = [],
}
  // Every move is always in some wave.
  claim @programme.fits(@current.plan)
  claim every earlier in @past { @programme.fits(earlier.plan) }
  claim every later in @undone { @programme.fits(later.plan) }

  // The costs and the marks are never left over from an earlier plan.
  claim @assessment == assess(@programme.value, @current.plan)
  claim @assessment.has_charges_of(@programme.value, @current.plan) and @assessment.adds_up()

pub fn Board.new(take programme: Programme, take current: NamedPlan) -> Board {
  assessment = assess(programme, current.plan)
  Board { programme: Frozen.of(programme), current, assessment }
}

// Every plan that undo and redo can reach, the oldest first.
spec fn Board.history(self) -> [NamedPlan] {
  @past.map(earlier => earlier.value) + [@current] + @undone.map(later => later.value).reversed()
}

// Whether undo and redo lead to the same plans on both boards, whatever those are named.
pub spec fn Board.reaches_same_plans(self, other: Board) -> Bool {
  @history().size == other.history().size
    and every at, named in @history() { named.plan == other.history()[at].plan }
}

fn Board.show(edit self, take next: NamedPlan) {
  @assessment = assess(@programme.value, next.plan)
  @current = next
}

// Replaces the plan, in a way that can be undone.
pub fn Board.open(edit self, take next: NamedPlan) {
  claim @current == old next
  claim if old next == old @current {
    identical(self, old self)
  } else {
    @history() == (old self).history()[..=(old @past).size] + [old next]
  }

  if next == @current { return }
  @past.push(Frozen.of(@current))
  @undone.clear()
  @show(next)
}

// A new name isn't a step, so whatever could be undone or redone still can.
pub fn Board.rename(edit self, name: Str) {
  claim @current == NamedPlan { name, plan: old @current.plan }
  claim @reaches_same_plans(old self)

  @current.name = name
}

pub fn Board.move_to(edit self, moves: [MoveId], wave: Wave) {
  require wave < @programme.places.size

  // Those moves are in that wave, and no other has changed.
  claim @current.plan.size == (old @current.plan).size
  claim every id, before in old @current.plan {
    @current.plan[id] == if moves.has(id) { wave } else { before }
  }

  var next = copy @current
  for move in moves { next.plan[move] = wave }
  @open(next)
}

// How much the total would rise if one move were in another wave. Only its own contract and
// converter can change, so this leaves out the others.
pub fn Board.cost_of_moving(self, move: MoveId, wave: Wave) -> Int {
  // It's the change that assessing the whole plan again would find.
  claim if assess(@programme.value, @current.plan.with_item_at(move, wave)) returns moved {
    result == moved.total - @assessment.total
  }

  var plan = copy @current.plan
  plan[move] = wave
  proof if assess(@programme.value, plan) returns moved {
    only_its_own_charges_change(@programme.value, @current.plan, @assessment, move, wave, moved)
  }

  application = @programme.application_of(move)
  contract = application.contract
  change = @programme.contracts[contract].charge(plan).cost - @assessment.contracts[contract].cost
  converter = application.converter else return change
  charge = @programme.converters[converter].charge(plan, @programme.wave_count())
  change + (charge.cost - @assessment.converters[converter].cost)
}

// Returns false if there's nothing to undo.
pub fn Board.undo(edit self) -> Bool {
  // It goes one step back, and forgets nothing.
  claim result == ((old @past).size > 0)
  claim @history() == (old self).history() and @past.size == (old @past).size - Int(result)

  earlier = @past.pop() else return false
  @undone.push(Frozen.of(@current))
  @show(earlier.into_owned())
  true
}

// Returns false if there's nothing to redo.
pub fn Board.redo(edit self) -> Bool {
  claim result == ((old @undone).size > 0)
  claim @history() == (old self).history() and @past.size == (old @past).size + Int(result)

  later = @undone.pop() else return false
  @past.push(Frozen.of(@current))
  @show(later.into_owned())
  true
}
