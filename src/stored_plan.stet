// A plan as it's saved. It goes by names and calendar quarters, so that it still makes sense after
// the planner has edited the programme.
//
// The terms that its claims use are in specs/, and what follows from those claims is in proofs/.
part specs/stored_plan, proofs/stored_plan

import json { Json }
import ./board { NamedPlan }
import ./programme { Move, Programme }
import ./quarter { Quarter }
import ./units { MoveId, Plan, Wave }

// A move's office and application.
pub type MoveNames = (Text, Text)

pub data StoredPlan {
  name: Text,
  // The quarter of each application of each office.
  offices: Map<Text, Map<Text, Text>>,
  // Only the draft has any pins.
  pins: Set<MoveNames> = Set(),
}

pub StoredPlan is Json {
  is_saved = true
  omits_defaults = true
}

// `adjusted` is the number of moves that the stored plan had in none of the programme's waves.
// `unpinned` are those of them that were pinned.
pub data Restored { named: NamedPlan, adjusted: Size, unpinned: List<MoveId> = [] }

pub fn StoredPlan.empty() -> StoredPlan { StoredPlan { name: "", offices: Map() } }

pub fn StoredPlan.new(programme: Programme, named: NamedPlan) -> StoredPlan {
  proved require programme.fits(named.plan)

  claim result.name == named.name and result.has_only_quarters()
  claim result.agrees_with(programme, named.plan) and result.has_pins(programme, named.pins)

  // It has no move and no pin but the programme's.
  claim every office: Text, application: Text {
    programme.has_move(office, application)
      or (entry(result.offices, office, application) is none
        and not result.pins.has((office, application)))
  }

  StoredPlan.empty().updated_as_shown(programme, named)
}

// Writes a plan over this one, with each move in its wave's quarter.
pub fn StoredPlan.updated_as_shown(self, programme: Programme, named: NamedPlan) -> StoredPlan {
  proved require programme.fits(named.plan) and @has_only_quarters()

  claim result.is_update_of(self, programme, named) and result.agrees_with(programme, named.plan)

  @with_quarters(programme, named, named.plan.map(wave => programme.wave_quarter(wave)))
}

// Writes a plan over this one, but a move whose own quarter is outside the waves keeps that, as
// long as it's unpinned and in the nearest wave.
pub fn StoredPlan.updated_keeping_quarters(
  self,
  programme: Programme,
  named: NamedPlan,
) -> StoredPlan {
  proved require programme.fits(named.plan) and @has_only_quarters()

  claim result.is_update_of(self, programme, named)
  claim result.keeps_own_quarters(programme, named, self)

  quarters = List.filled_by(named.plan.size, move => @quarter_to_keep(programme, named, move))
  @with_quarters(programme, named, quarters)
}

fn StoredPlan.quarter_to_keep(
  self,
  programme: Programme,
  named: NamedPlan,
  move: MoveId,
) -> Quarter {
  wave = named.plan[move]
  if not named.pins.has(move) and @move_quarter(programme, move) is some(own) {
    if nearest_wave(programme, own) == wave { return own }
  }

  programme.wave_quarter(wave)
}

// Takes the quarter of each of the programme's moves from `quarters`, and the name and the pins
// from `named`. The moves that the programme doesn't have keep their quarters and their pins.
fn StoredPlan.with_quarters(
  self,
  programme: Programme,
  named: NamedPlan,
  quarters: [Quarter],
) -> StoredPlan {
  proved require quarters.size == programme.moves.size and @has_only_quarters()
  proved require every when in quarters { when <= quarter.latest }

  claim result.is_update_of(self, programme, named)
  claim every id, move in programme.moves {
    entry_for(move, programme, result.offices) == quarters[id]
  }

  var offices = copy @offices, pins = copy @pins
  for move, when in quarters {
    invariant every id in 0..move {
      entry_for(programme.moves[id], programme, offices) == quarters[id]
    }

    proof quarter.reads_back(when)
    edit applications = offices.get_or_insert(programme.office_name(move), Map())
    applications[programme.application_of(move).name] = quarter.name(when)
    pin = names_of(programme, move)
    if named.pins.has(move) { pins.put(pin) } else { pins.swap_remove(pin) }
  }

  StoredPlan { name: named.name, offices, pins }
}

pub fn StoredPlan.unpin(edit self, programme: Programme, moves: [MoveId]) {
  claim @name == old @name and identical(@offices, old @offices)
  claim @matches_outside(programme, old self)

  for move in moves { @pins.swap_remove(names_of(programme, move)) }
}

// A move that's outside the waves goes in the nearest one, and one that's missing in the last.
pub fn StoredPlan.restore(self, programme: Programme) -> Restored {
  claim result.named.name == @name and programme.fits(result.named.plan)
  claim every id, move in programme.moves { result.named.plan[id] == @wave_for(move, programme) }

  // The planner is told of just the moves that didn't keep their quarters.
  claim result.adjusted == programme.moves.count(move => not @is_in_a_wave(move, programme))

  // A move keeps its pin just if it keeps its quarter, and the planner is told of the others.
  claim every id, move in programme.moves {
    (was_pinned, is_kept) = (is_pinned(move, programme, @pins), @is_in_a_wave(move, programme))
    result.named.pins.has(id) == (was_pinned and is_kept)
      and result.unpinned.has(id) == (was_pinned and not is_kept)
  }

  claim every id in result.named.pins { id < programme.moves.size }
  claim every id in result.unpinned { id < programme.moves.size }

  var plan: Plan = [], adjusted: Size = 0, pins = Set<MoveId>(), unpinned = List<MoveId>()
  for move in 0..programme.moves.size {
    stored = @move_quarter(programme, move)
    wave = if stored is some(when) { nearest_wave(programme, when) } else { programme.last_wave() }
    is_kept = stored == programme.wave_quarter(wave)
    if not is_kept { adjusted += 1 }
    if @pins.has(names_of(programme, move)) {
      if is_kept { pins.add(move) } else { unpinned.push(move) }
    }

    plan.push(wave)
  }

  Restored { named: NamedPlan { name: @name, plan, pins }, adjusted, unpinned }
}

// The moves that this plan has and the programme lacks, in the order of the file.
pub fn StoredPlan.missing_moves(self, programme: Programme) -> List<MoveNames> {
  claim every office: Text, application: Text {
    result.has((office, application))
      == (@has_entry(office, application) and not programme.has_move(office, application))
  }

  var present = Set<MoveNames>(), missing = List<MoveNames>()
  for move in 0..programme.moves.size { present.add(names_of(programme, move)) }

  prove every office: Text, application: Text {
    present.has((office, application)) == programme.has_move(office, application)
  }

  for office, applications in @offices {
    invariant every other: Text, used: Text {
      missing.has((other, used))
        == (@has_entry(other, used) and not _rest.has(other) and not present.has((other, used)))
    }

    spec earlier = missing
    for application, _ in applications {
      invariant every other: Text, used: Text {
        is_done = other == office and applications.has(used) and not _rest.has(used)
        missing.has((other, used))
          == (earlier.has((other, used)) or (is_done and not present.has((other, used))))
      }

      if not present.has((office, application)) { missing.push((office, application)) }
    }
  }

  missing
}

fn StoredPlan.move_quarter(self, programme: Programme, move: MoveId) -> Quarter? {
  applications = try @offices.get(programme.office_name(move))
  quarter.parse(try applications.get(programme.application_of(move).name))
}

fn names_of(programme: Programme, move: MoveId) -> MoveNames {
  (programme.office_name(move), programme.application_of(move).name)
}

fn nearest_wave(programme: Programme, when: Quarter) -> Wave {
  (when - programme.first_wave).clamp(0, programme.last_wave())
}
