// A plan's score, kept up to date as its moves are shifted. That's far quicker than assessing the
// whole plan again, which the search would otherwise do millions of times.
import ./assessment { Score, assess }
import ./programme { Programme }
import ./units { MoveId, Plan, Wave }

// How many of a contract's users leave in each wave, and the last wave in which any does.
type Leavers { counts: List<Int>, last: Wave }

// How many more of a converter's links differ in each wave than in the one before, and the number
// of waves in which any do.
type Gaps { changes: List<Int>, quarters: Size }

pub type Tally {
  pub readonly programme: Frozen<Programme>,
  pub readonly plan: Plan,
  pub readonly score: Score,
  // The moves that each move is linked to.
  pub readonly partners: Frozen<List<List<MoveId>>>,
  booked: List<Int>,
  leavers: List<Leavers>,
  gaps: List<Gaps>,
}

fn Gaps.add(edit self, one: Wave, other: Wave, count: Int) {
  @changes[min(one, other)] += count
  @changes[max(one, other)] -= count
}

pub fn Tally.new(programme: Frozen<Programme>, take plan: Plan) -> Tally {
  assessed = assess(programme.value, plan)
  zeros = List.filled(programme.wave_count(), 0)
  var leavers = programme.contracts.map(_ => Leavers { counts: zeros, last: 0 })
  for move, wave in plan {
    edit own = leavers[programme.application_of(move).contract]
    own.counts[wave] += 1
    own.last = max(own.last, wave)
  }

  var gaps =
    assessed.converters.map(charge => { Gaps { changes: zeros, quarters: charge.quarter_count() } })

  var partners = List.filled(plan.size, List<MoveId>())
  for id, converter in programme.converters {
    for link in converter.links {
      gaps[id].add(plan[link.first], plan[link.second], 1)
      partners[link.first].push(link.second)
      partners[link.second].push(link.first)
    }
  }

  Tally {
    programme,
    plan,
    score: assessed.score(programme.value),
    partners: Frozen.of(partners),
    booked: assessed.booked,
    leavers,
    gaps,
  }
}

// Roughly how long `shift` takes for this move, where looking at one wave takes 1.
pub fn Tally.work_to_shift(self, move: MoveId) -> Int {
  50 + 8 * @partners.value[move].size + @programme.wave_count()
}

pub fn Tally.shift(edit self, move: MoveId, to: Wave) {
  from = @plan[move]
  @plan[move] = to
  @score.clashes += Int(@programme.is_clash(move, to)) - Int(@programme.is_clash(move, from))

  people = Int(@programme.moves[move].people)
  @book(from, -people)
  @book(to, people)

  (contract, converter) =
    (@programme.application_of(move).contract, @programme.application_of(move).converter)
  @shift_user(contract, from, to)
  if converter is some(id) { @shift_links(id, move, from, to) }
}

fn Tally.book(edit self, wave: Wave, people: Int) {
  room = @programme.places[wave] - @booked[wave]
  @booked[wave] += people
  @score.excess += max(people - room, 0) - max(-room, 0)
}

fn Tally.shift_user(edit self, id: Size, from: Wave, to: Wave) {
  edit leavers = @leavers[id]
  leavers.counts[from] -= 1
  leavers.counts[to] += 1
  var last = max(leavers.last, to)
  while leavers.counts[last] == 0 { last -= 1 }

  if last == leavers.last { return }
  contract = @programme.contracts[id]
  quarters = contract.first_end_from(last) - contract.first_end_from(leavers.last)
  @score.total += quarters * contract.cost_per_quarter
  leavers.last = last
}

fn Tally.shift_links(edit self, id: Size, move: MoveId, from: Wave, to: Wave) {
  edit gaps = @gaps[id]
  for partner in @partners.value[move] {
    gaps.add(from, @plan[partner], -1)
    gaps.add(to, @plan[partner], 1)
  }

  var differing = 0, quarters: Size = 0
  for change in gaps.changes {
    differing += change
    quarters += Int(differing > 0)
  }

  @score.total += (quarters - gaps.quarters) * @programme.converters[id].cost_per_quarter
  gaps.quarters = quarters
}
