// Why `cost_of_moving` may leave out all but one contract and one converter.
part of board

proof fn only_its_own_charges_change(
  programme: Programme,
  plan: Plan,
  now: Assessment,
  move: MoveId,
  wave: Wave,
  moved: Assessment,
) {
  require plan.size == programme.moves.size, move < plan.size

  spec other = plan.with_item_at(move, wave)

  require now.has_charges_of(programme, plan), now.adds_up()
  require moved.has_charges_of(programme, other), moved.adds_up()

  spec application = programme.applications[programme.moves[move].application]
  spec own = application.contract
  claim moved.contract_cost - now.contract_cost
    == moved.contracts[own].cost - now.contracts[own].cost
  claim moved.converter_cost - now.converter_cost
    == if application.converter is some(id) {
      moved.converters[id].cost - now.converters[id].cost
    } else {
      0
    }

  prove every id, contract in programme.contracts {
    if id != own { moved.contracts[id].cost == now.contracts[id].cost }
  } by {
    same_users_same_cost(contract, plan, now.contracts[id], other, moved.contracts[id])
  }

  prove every id, converter in programme.converters {
    if not programme.uses_converter(move, id) {
      moved.converters[id].cost == now.converters[id].cost
    }
  } by {
    same_links_same_cost(converter, plan, now.converters[id], other, moved.converters[id])
  }
}

proof fn same_users_same_cost(
  contract: Contract,
  plan: Plan,
  now: contracts.Charge,
  other: Plan,
  tried: contracts.Charge,
) {
  require contract.is_charged(plan, now), contract.is_charged(other, tried)
  require every user in contract.users { plan[user] == other[user] }

  claim tried.end == now.end and tried.cost == now.cost
}

proof fn same_links_same_cost(
  converter: Converter,
  plan: Plan,
  now: converters.Charge,
  other: Plan,
  tried: converters.Charge,
) {
  spec wave_count = now.runs.size

  require converter.is_charged(plan, wave_count, now),
    converter.is_charged(other, wave_count, tried)
  require every link in converter.links {
    every wave in 0..wave_count { link.differs(plan, wave) == link.differs(other, wave) }
  }

  claim tried.runs == now.runs and tried.cost == now.cost
}
