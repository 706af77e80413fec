// The plan that's being worked on, with what follows from it and the way back to earlier ones.
part proofs/board

import ./assessment { Assessment, assess }
import ./contracts { Contract }
import ./converters { Converter }
import ./programme { Programme }
import ./units { MoveId, Plan, Wave }

// `pins` are the moves that have to stay where they are. A plan that's saved by name has none.
pub data NamedPlan { name: Text, plan: Plan, pins: Set<MoveId> = Set() }

// Whether each move that's pinned in both plans is in the same wave in both.
pub spec fn NamedPlan.agrees_on_pins(self, other: NamedPlan) -> Bool {
  every move in @pins {
    if other.pins.has(move) { @plan.get(move) == other.plan.get(move) }
  }
}

// The screen copies its state at every key, so what's large or grows is frozen.
pub type Board {
  pub readonly programme: Frozen<Programme>,
  pub readonly current: NamedPlan,
  pub readonly assessment: Assessment,
  past: List<Frozen<NamedPlan>> = [],
  undone: List<Frozen<NamedPlan>> = [],
}
  // Every move is always in some wave.
  claim @programme.fits(@current.plan)
  claim every earlier in @past { @programme.fits(earlier.plan) }
  claim every later in @undone { @programme.fits(later.plan) }

  // While a move is pinned, its quarter never changes, whatever is done, undone or redone.
  claim every method { @current.agrees_on_pins(old @current) }
  claim leads_to(@past, @current) and leads_to(@undone, @current)

  // The costs and the marks are never left over from an earlier plan.
  claim @assessment == assess(@programme.value, @current.plan)
  claim @assessment.has_charges_of(@programme.value, @current.plan) and @assessment.adds_up()

// Whether no step along these plans, and from the last of them to `end`, shifts a pinned move.
spec fn leads_to(steps: [Frozen<NamedPlan>], end: NamedPlan) -> Bool {
  (every at in 1..steps.size { steps[at - 1].agrees_on_pins(steps[at].value) })
    and if steps.last() is some(latest) { latest.agrees_on_pins(end) }
}

pub fn Board.new(take programme: Programme, take current: NamedPlan) -> Board {
  assessment = assess(programme, current.plan)
  Board { programme: Frozen.of(programme), current, assessment }
}

// Every plan that undo and redo can reach, the oldest first.
spec fn Board.history(self) -> [NamedPlan] {
  @past.map(earlier => earlier.value) + [@current] + @undone.map(later => later.value).reversed()
}

// Whether undo and redo lead to the same plans on both boards, whatever those are named.
pub spec fn Board.reaches_same_plans(self, other: Board) -> Bool {
  @history().size == other.history().size
    and every at, named in @history() { named.plan == other.history()[at].plan }
}

// Replaces the plan, in a way that can be undone.
fn Board.step_to(edit self, take next: NamedPlan) {
  proved require next.agrees_on_pins(@current)

  claim @current == old next
  claim if old next == old @current {
    identical(self, old self)
  } else {
    @history() == (old self).history()[..=(old @past).size] + [old next]
  }

  if next == @current { return }
  @past.push(Frozen.of(@current))
  @undone.clear()
  @current = next
  @assessment = assess(@programme.value, @current.plan)
}

// Puts another plan on the board, as one step. A move that this shifts loses its pin.
pub fn Board.open(edit self, name: Str, plan: Plan) {
  require plan.size == @current.plan.size

  claim @current.name == name and @current.plan == plan
  claim every move: MoveId {
    @current.pins.has(move)
      == ((old @current.pins).has(move) and plan.get(move) == (old @current.plan).get(move))
  }

  var pins = copy @current.pins
  for move, wave in plan {
    invariant every id: MoveId {
      pins.has(id) == (@current.pins.has(id) and (id >= move or plan[id] == @current.plan[id]))
    }

    if wave != @current.plan[move] { pins.swap_remove(move) }
  }

  @step_to(NamedPlan { name, plan, pins })
}

// A new name isn't a step, so whatever could be undone or redone still can.
pub fn Board.rename(edit self, name: Str) {
  claim @current == NamedPlan { ..old @current, name }
  claim @reaches_same_plans(old self)

  rename_twins(edit @past, @current, name)
  rename_twins(edit @undone, @current, name)
  @current.name = name
}

// Renames the last steps, as far as they differ from `current` only by their pins. Otherwise
// undoing a pin would bring back the old name.
fn rename_twins(edit steps: List<Frozen<NamedPlan>>, current: NamedPlan, name: Str) {
  claim steps.size == (old steps).size
  claim every at, step in steps {
    step.plan == (old steps)[at].plan and identical(step.pins, (old steps)[at].pins)
  }

  for at in reverse 0..steps.size {
    if steps[at].name != current.name or steps[at].plan != current.plan { return }
    steps[at].edit_value(step => step.name = name)
  }
}

pub fn Board.is_pinned(self, move: MoveId) -> Bool { @current.pins.has(move) }

pub fn Board.toggle_pin(edit self, move: MoveId) {
  claim @current.name == old @current.name and @current.plan == old @current.plan
  claim every id: MoveId { @is_pinned(id) == ((old self).is_pinned(id) != (id == move)) }

  var next = copy @current
  if not next.pins.swap_remove(move) { next.pins.add(move) }
  @step_to(next)
}

pub fn Board.move_to(edit self, moves: [MoveId], wave: Wave) {
  require wave < @programme.places.size

  // Those moves are in that wave unless they're pinned, and no other has changed.
  claim @current.plan.size == (old @current.plan).size and @current.pins == old @current.pins
  claim every id, before in old @current.plan {
    @current.plan[id] == if moves.has(id) and not @current.pins.has(id) { wave } else { before }
  }

  var next = copy @current
  for move in moves {
    if not @is_pinned(move) { next.plan[move] = wave }
  }

  @step_to(next)
}

// Puts each move that's in `first` or a later wave one quarter later, unless it's pinned, as one
// step. Returns how many moves that was, or none if one of them has no later wave to go to.
pub fn Board.slip_from(edit self, first: Wave) -> Size? {
  spec was = old @current

  // It's refused just if a move would pass the last wave, and then nothing changes.
  claim (result is none) == any id, wave in was.plan {
    wave >= first and not was.pins.has(id) and wave + 1 >= @programme.places.size
  }

  claim if result is none { identical(self, old self) }

  // Otherwise just those moves have slipped, and they're counted.
  claim @current.name == was.name and @current.pins == was.pins
  claim if result is some(count) {
    count == range_list(0, was.plan.size).count(id => @current.plan[id] != was.plan[id])
      and every id, wave in was.plan {
        @current.plan[id] == if wave >= first and not was.pins.has(id) { wave + 1 } else { wave }
      }
  }

  var next = copy @current, slipped: Size = 0
  for move, wave in @current.plan {
    if wave < first or @is_pinned(move) { continue }
    if wave == @programme.last_wave() { return none }
    next.plan[move] = wave + 1
    slipped += 1
  }

  @step_to(next)
  slipped
}

// One undo puts back all that a slip changed. This is here to be proved, and nothing calls it.
pub fn undo_reverses_slip(take board: Board, first: Wave) -> Bool {
  claim result

  var tried = copy board
  _ = tried.slip_from(first)
  tried.current == board.current or (tried.undo() and tried.current == board.current)
}

// How much the total would rise if one move were in another wave. Only its own contract and
// converter can change, so this leaves out the others.
pub fn Board.cost_of_moving(self, move: MoveId, wave: Wave) -> Int {
  // It's the change that assessing the whole plan again would find.
  claim if assess(@programme.value, @current.plan.with_item_at(move, wave)) returns moved {
    result == moved.total - @assessment.total
  }

  var plan = copy @current.plan
  plan[move] = wave
  proof if assess(@programme.value, plan) returns moved {
    only_its_own_charges_change(@programme.value, @current.plan, @assessment, move, wave, moved)
  }

  application = @programme.application_of(move)
  contract = application.contract
  change = @programme.contracts[contract].charge(plan).cost - @assessment.contracts[contract].cost
  converter = application.converter else return change
  charge = @programme.converters[converter].charge(plan, @programme.wave_count())
  change + (charge.cost - @assessment.converters[converter].cost)
}

// Returns false if there's nothing to undo.
pub fn Board.undo(edit self) -> Bool {
  // It goes one step back, and forgets nothing.
  claim result == ((old @past).size > 0)
  claim @history() == (old self).history() and @past.size == (old @past).size - Int(result)

  earlier = @past.pop() else return false
  @undone.push(Frozen.of(@current))
  @current = earlier.into_owned()
  @assessment = assess(@programme.value, @current.plan)
  true
}

// Returns false if there's nothing to redo.
pub fn Board.redo(edit self) -> Bool {
  claim result == ((old @undone).size > 0)
  claim @history() == (old self).history() and @past.size == (old @past).size + Int(result)

  later = @undone.pop() else return false
  @past.push(Frozen.of(@current))
  @current = later.into_owned()
  @assessment = assess(@programme.value, @current.plan)
  true
}
