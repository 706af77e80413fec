// Simulated annealing. It shifts and swaps moves at random, and at first accepts some steps that
// make the plan worse, so as to get out of a plan that no single step improves.
import random
import ./assessment { Score }
import ./scope { Scope }
import ./tally { Tally }

// How much worse a step may make the plan as a round begins: `money` as a share of the dearest
// quarterly charge, and `people` as a share of an average move. If it `wanders`, it also gives
// moves new dates for no gain, which can make room for a gain later.
pub data Heat { money: F64, people: F64, wanders: Bool = true }

// For a plan that's good already, and only needs mending here and there.
pub const gentle = Heat { money: 0.05, people: 0.1, wanders: false }

// No one of these suits every programme. They were chosen by trials on variations of the sample.
pub const heats = [
  Heat { money: 1.0, people: 0.3 },
  Heat { money: 0.3, people: 0.3 },
  Heat { money: 1.0, people: 1.0 },
  Heat { money: 0.3, people: 0.9 },
]

// Runs one round, and leaves the best plan that it passed through.
pub fn anneal(edit tally: Tally, scope: Scope, steps: Int, heat: Heat, edit rng: random.Rng) {
  programme = tally.programme
  money = heat.money * F64(dearest_charge(tally))
  everyone = scope.movable.sum(move => Int(programme.moves[move].people))
  people = heat.people * F64(everyone) / F64(scope.movable.size)

  var best = tally.plan, best_rank = scope.rank(tally), changes = best_rank.1
  for step in 0..steps {
    move = scope.movable[rng.below(scope.movable.size)]
    other = scope.movable[rng.below(scope.movable.size)]
    is_swap = rng.below(2) == 0
    from = tally.plan[move]
    to = if is_swap {
      tally.plan[other]
    } else {
      rng.between(scope.first_wave, programme.last_wave())
    }

    if to == from { continue }

    before = tally.score
    tally.shift(move, to)
    if is_swap { tally.shift(other, from) }
    added = scope.changes_added(move, from, to)
      + if is_swap { scope.changes_added(other, to, from) } else { 0 }

    // The allowance for people shrinks faster, so that a round ends by clearing overfilled waves.
    left = 1.0 - F64(step) / F64(steps)
    is_kept = if tally.score == before {
      heat.wanders or added <= 0
    } else {
      harm(before, tally.score, money * left, people * left * left + 0.5) <= rng.float()
    }

    if not is_kept {
      if is_swap { tally.shift(other, to) }
      tally.shift(move, from)
      continue
    }

    changes += added
    if (tally.score, changes) < best_rank {
      (best, best_rank) = (tally.plan, (tally.score, changes))
    }
  }

  for move in scope.movable { tally.shift(move, best[move]) }
}

// How much of its allowances a step uses up. Nothing makes up for a clash.
fn harm(before: Score, after: Score, money: F64, people: F64) -> F64 {
  if after.clashes != before.clashes { return F64(after.clashes - before.clashes) }
  F64(after.total - before.total) / money + F64(after.excess - before.excess) / people
}

// It's at least 1, so that it can be divided by.
fn dearest_charge(tally: Tally) -> Int {
  var dearest = 1
  for contract in tally.programme.contracts { dearest = max(dearest, contract.cost_per_quarter) }
  for converter in tally.programme.converters { dearest = max(dearest, converter.cost_per_quarter) }

  dearest
}
