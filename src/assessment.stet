// Everything that follows from a plan: its charges, its total, its overfilled waves and its
// clashes.
import ./contracts
import ./converters
import ./programme { Move, Programme }
import ./units { Money, MoveId, Plan, Wave }

// The charges are in the order of the programme's contracts and converters.
pub data Assessment {
  // How many people are to be trained in each wave.
  booked: List<Int>,
  overfilled: List<Wave>,
  // The moves that are in one of their offices' blackouts.
  clashes: List<MoveId>,
  contracts: List<contracts.Charge>,
  converters: List<converters.Charge>,
  contract_cost: Money,
  converter_cost: Money,
  total: Money,
}

// The people of the first `count` moves who are trained in this wave.
spec fn people_in(wave: Int, moves: [Move], plan: Plan, count: Int) -> Int {
  if not 1 <= count <= min(moves.size, plan.size) { return 0 }
  people = if plan[count - 1] == wave { Int(moves[count - 1].people) } else { 0 }
  people_in(wave, moves, plan, count - 1) + people
}

// Each contract and each converter has one charge, which follows its rule.
pub spec fn Assessment.has_charges_of(self, programme: Programme, plan: Plan) -> Bool {
  @contracts.size == programme.contracts.size
    and @converters.size == programme.converters.size
    and (every id, contract in programme.contracts {
      contract.is_charged(plan, @contracts[id]) and contract.names_stragglers(plan, @contracts[id])
    })
    and every id, converter in programme.converters {
      converter.is_charged(plan, programme.places.size, @converters[id])
    }
}

// The total is those charges and nothing else.
pub spec fn Assessment.adds_up(self) -> Bool {
  @contract_cost == @contracts.sum(charge => charge.cost)
    and @converter_cost == @converters.sum(charge => charge.cost)
    and @total == @contract_cost + @converter_cost
}

fn bookings(moves: [Move], plan: Plan, wave_count: Size) -> List<Int> {
  require plan.size == moves.size
  claim result.size == wave_count
  claim every wave in 0..wave_count { result[wave] == people_in(wave, moves, plan, moves.size) }

  // Everyone is counted in some wave.
  claim result.sum() == moves.sum(move => Int(move.people))

  var booked = List.filled(wave_count, 0)
  for id, move in moves { booked[plan[id]] += move.people }

  booked
}

spec fn is_in_blackout(programme: Programme, move: Int, wave: Int) -> Bool {
  programme.moves.get(move) is some(found)
    and programme.offices.get(found.office) is some(office)
    and any blackout in office.blackouts { blackout == programme.first_wave + wave }
}

fn clashes_in(programme: Programme, plan: Plan) -> List<MoveId> {
  claim every move, wave in plan { result.has(move) == is_in_blackout(programme, move, wave) }
  claim every move in result { move < plan.size }
  claim every at in 1..result.size { result[at - 1] < result[at] }

  var clashes = List<MoveId>()
  for move, wave in plan {
    if programme.is_clash(move, wave) { clashes.push(move) }
  }

  clashes
}

pub fn assess(programme: Programme, plan: Plan) -> Assessment {
  require plan.size == programme.moves.size

  // Each wave's bookings are the people of its moves, and nobody is left out or counted twice.
  claim result.booked.size == programme.places.size
  claim every wave, booked in result.booked {
    booked == people_in(wave, programme.moves, plan, plan.size)
  }

  claim result.booked.sum() == programme.moves.sum(move => Int(move.people))

  // A wave is listed as overfilled exactly when it has more people than places.
  claim every wave in 0..programme.places.size {
    result.overfilled.has(wave)
      == (people_in(wave, programme.moves, plan, plan.size) > programme.places[wave])
  }

  // The screens count that list and join its neighbors, so it has each wave once, in order.
  claim every wave in result.overfilled { wave < programme.places.size }
  claim every at in 1..result.overfilled.size { result.overfilled[at - 1] < result.overfilled[at] }

  // A move is listed as a clash exactly when its office can't move in that quarter, and only once.
  claim every move, wave in plan {
    result.clashes.has(move) == is_in_blackout(programme, move, wave)
  }

  claim every move in result.clashes { move < plan.size }
  claim every at in 1..result.clashes.size { result.clashes[at - 1] < result.clashes[at] }

  claim result.has_charges_of(programme, plan)
  claim result.adds_up()

  // No office loses its old software before it has moved.
  claim every move, wave in plan {
    every id, charge in result.contracts {
      if programme.uses_contract(move, id) { wave <= charge.end }
    }
  }

  // No two linked offices are left on different software without their application's converter.
  claim every converter in programme.converters {
    every link in converter.links {
      every wave: Int {
        if link.differs(plan, wave) {
          programme.application_of(link.first).converter is some(id)
            and 0 <= wave < result.converters[id].runs.size
            and result.converters[id].runs[wave]
        }
      }
    }
  }

  wave_count = programme.wave_count()
  booked = bookings(programme.moves, plan, wave_count)
  var overfilled = List<Wave>()
  for wave in 0..wave_count {
    if booked[wave] > programme.places[wave] { overfilled.push(wave) }
  }

  contract_charges = programme.contracts.map(contract => contract.charge(plan))
  converter_charges = programme.converters.map(converter => converter.charge(plan, wave_count))
  contract_cost = contract_charges.sum(charge => charge.cost)
  converter_cost = converter_charges.sum(charge => charge.cost)
  Assessment {
    booked,
    overfilled,
    clashes: clashes_in(programme, plan),
    contracts: contract_charges,
    converters: converter_charges,
    contract_cost,
    converter_cost,
    total: contract_cost + converter_cost,
  }
}

// How good a plan is. The lower one is the better, by the first field in which two differ.
pub data Score {
  clashes: Int,
  // The people beyond the trainers' places, summed over the overfilled waves.
  excess: Int,
  total: Int,
}

pub Score is Ordered

pub fn Assessment.score(self, programme: Programme) -> Score {
  excess = @overfilled.sum(wave => @booked[wave] - programme.places[wave])
  Score { clashes: @clashes.size, excess, total: @total }
}

// Better means fewer clashes, then fewer people beyond the places, and then a lower total.
pub proof fn better_means(one: Score, other: Score) {
  claim (one < other)
    == if one.clashes != other.clashes {
      one.clashes < other.clashes
    } else if one.excess != other.excess {
      one.excess < other.excess
    } else {
      one.total < other.total
    }
}

pub fn Assessment.is_straggler(self, programme: Programme, move: MoveId) -> Bool {
  @contracts[programme.application_of(move).contract].stragglers.has(move)
}

// The * mark is on just the moves that come after their own contract's missed end.
pub proof fn marks_just_the_late_moves(programme: Programme, plan: Plan, move: MoveId) {
  require plan.size == programme.moves.size, move < plan.size

  claim if assess(programme, plan) returns assessed {
    every id, charge in assessed.contracts {
      if programme.uses_contract(move, id) {
        assessed.is_straggler(programme, move)
          == (charge.missed_end is some(missed) and plan[move] > missed)
      }
    }
  }
}
