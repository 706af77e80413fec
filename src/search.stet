// Looks for a better plan around what can't move. It goes by a fixed amount of work and never by
// the clock, so the same question always gets the same answer.
import random
import ./annealing { anneal, gentle, heats }
import ./assessment { assess }
import ./board { NamedPlan }
import ./packing { pack }
import ./programme { Programme }
import ./scope { Scope }
import ./tally { Tally }
import ./units { MoveId, Plan }

// The most work that a stage of the search may do, in the units of `Tally.work_to_shift`.
const full_effort = 1_000_000_000

// A small programme needs less than that. A round of annealing takes this many steps for each wave
// that each move could be in, and more rounds than these seldom find anything.
const steps_per_choice = 200
const max_rounds = 48

// Returns the best plan that it finds, which may be the given one. Only `check` vouches for it.
pub fn propose(programme: Frozen<Programme>, given: NamedPlan, effort: Int = full_effort) -> Plan {
  first_wave = programme.first_open_wave()
  var movable = List<MoveId>()
  for move, wave in given.plan {
    if wave >= first_wave and not given.pins.has(move) { movable.push(move) }
  }

  if movable.is_empty() { return given.plan }
  start = Tally(programme, given.plan)
  shifts = effort / (movable.sum(move => start.work_to_shift(move)) / movable.size)
  explore(start, Scope { given: given.plan, movable, first_wave, shifts })
}

// Returns the proposal if it's better than the given plan. The claims rest on this check, so that
// the search itself needs no proof.
pub fn check(programme: Programme, given: NamedPlan, proposal: Plan) -> Plan? {
  claim if result is some(found) { programme.fits(found) }

  // It never leaves a worse plan than it was given.
  claim if result is some(found) {
    assess(programme, found).score(programme) < assess(programme, given.plan).score(programme)
  }

  // It shifts no pinned move, and nothing into or out of a wave that's over.
  claim if result is some(found) {
    every move, wave in given.plan {
      found[move] == wave
        or not (given.pins.has(move) or programme.is_over(wave) or programme.is_over(found[move]))
    }
  }

  if proposal.any(wave => wave > programme.last_wave()) {
    panic("the search went past the last wave")
  }

  first_wave = programme.first_open_wave()
  for move, wave in given.plan {
    is_free = not given.pins.has(move) and min(wave, proposal[move]) >= first_wave
    if proposal[move] != wave and not is_free { panic("the search shifted a move that's fixed") }
  }

  (before, after) = (assess(programme, given.plan), assess(programme, proposal))
  if after.score(programme) < before.score(programme) { proposal } else { none }
}

fn explore(take start: Tally, scope: Scope) -> Plan {
  // A step of annealing takes about three shifts.
  choices = scope.movable.size * (start.programme.wave_count() - scope.first_wave)
  steps = min(choices * steps_per_choice, scope.shifts / 3)
  rounds = min(scope.shifts / 3 / max(steps, 1), max_rounds)

  // Packing a plan takes no longer than shifting each of its moves.
  attempts = min(scope.shifts / start.plan.size, 4 * start.programme.applications.size.pow(2))

  var rng = random.new(0)
  var packed = Tally(start.programme, pack(start, scope, attempts, edit rng)), best = start
  mend(edit packed, scope, steps, edit rng)
  mend(edit best, scope, steps, edit rng)
  if scope.rank(packed) < scope.rank(best) { best = packed }

  for round in 0..rounds {
    // A round tends to end near where it began, so most begin afresh.
    var tried = copy best
    if round % 3 != 0 { scatter(edit tried, scope, edit rng) }
    anneal(edit tried, scope, steps, heats[round % heats.size], edit rng)
    if scope.rank(tried) < scope.rank(best) { best = tried }
  }

  descend(edit best, scope)
  put_back_needless_changes(edit best, scope)
  best.plan
}

fn mend(edit tally: Tally, scope: Scope, steps: Int, edit rng: random.Rng) {
  anneal(edit tally, scope, steps, gentle, edit rng)
  descend(edit tally, scope)
}

fn scatter(edit tally: Tally, scope: Scope, edit rng: random.Rng) {
  for move in scope.movable {
    tally.shift(move, rng.between(scope.first_wave, tally.programme.last_wave()))
  }
}

// Puts each move in turn in its best wave, until no single move makes the plan better.
fn descend(edit tally: Tally, scope: Scope) {
  wave_count = tally.programme.wave_count()
  var settled = 0
  for turn in 0..scope.shifts / wave_count {
    move = scope.movable[turn % scope.movable.size]
    from = tally.plan[move]
    var best_wave = from, best_score = tally.score
    for wave in scope.first_wave..wave_count {
      tally.shift(move, wave)
      if tally.score < best_score { (best_wave, best_score) = (wave, tally.score) }
    }

    tally.shift(move, best_wave)
    settled = if best_wave == from { settled + 1 } else { 1 }
    if settled == scope.movable.size { return }
  }
}

// Goes on until putting any one move back would make the plan worse.
fn put_back_needless_changes(edit tally: Tally, scope: Scope) {
  loop {
    var is_settled = true
    for move in scope.movable {
      (wave, score) = (tally.plan[move], tally.score)
      if wave == scope.given[move] { continue }
      tally.shift(move, scope.given[move])
      if tally.score > score { tally.shift(move, wave) } else { is_settled = false }
    }

    if is_settled { return }
  }
}
