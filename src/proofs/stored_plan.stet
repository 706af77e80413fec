// What follows when a plan is stored, restored and stored again.
part of stored_plan

// If the programme hasn't been edited, a plan comes back just as it was.
pub proof fn comes_back(programme: Programme, named: NamedPlan) {
  require programme.fits(named.plan), every move in named.pins { move < named.plan.size }

  claim StoredPlan(programme, named).restore(programme) == Restored { named, adjusted: 0 }

  back = StoredPlan(programme, named).restore(programme)
  prove every id in 0..programme.moves.size { not back.unpinned.has(id) }
  prove if back.unpinned.size > 0 { back.unpinned.has(back.unpinned[0]) }
  prove every id: MoveId { back.named.pins.has(id) == named.pins.has(id) }
}

// Whatever is done to the other moves, an edit to the waves costs a move its quarter in the draft
// only if the planner moves it, pins it or accepts the waves.
pub proof fn outlasts_an_edit(draft: StoredPlan, edited: Programme, named: NamedPlan, id: MoveId) {
  require draft.has_only_quarters(), edited.fits(named.plan), id < edited.moves.size
  require named.plan[id] == draft.restore(edited).named.plan[id], not named.pins.has(id)

  claim if entry_for(edited.moves[id], edited, draft.offices) is some(own) {
    entry_for(edited.moves[id], edited, draft.updated_keeping_quarters(edited, named).offices)
      == own
  }
}

// Replacing a saved plan drops no move but those that the planner is told of.
pub proof fn drops_only_missing_moves(
  replaced: StoredPlan,
  programme: Programme,
  named: NamedPlan,
) {
  require programme.fits(named.plan)

  claim every office: Text, application: Text {
    if replaced.has_entry(office, application) {
      StoredPlan(programme, named).has_entry(office, application)
        or replaced.missing_moves(programme).has((office, application))
    }
  }
}
