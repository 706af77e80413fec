// A plan as it's saved. It goes by names and calendar quarters, so that it still makes sense after
// the planner has edited the programme.
import json { Json }
import ./board { NamedPlan }
import ./programme { Move, Programme }
import ./quarter { Quarter }
import ./units { MoveId, Plan }

pub data StoredPlan {
  name: Text,
  // The quarter of each application of each office.
  offices: Map<Text, Map<Text, Text>>,
  // The office and the application of each pinned move. Only the draft has any.
  pins: Set<(Text, Text)> = Set(),
}

pub StoredPlan is Json {
  is_saved = true
  omits_defaults = true
}

// `adjusted` is the number of moves that the stored plan had in none of the programme's waves.
// `unpinned` are those of them that were pinned.
pub data Restored { named: NamedPlan, adjusted: Size, unpinned: List<MoveId> = [] }

fn pin_for(programme: Programme, move: MoveId) -> (Text, Text) {
  (programme.office_name(move), programme.application_of(move).name)
}

// The quarter that's written under these names.
pub spec fn entry(offices: Map<Text, Map<Text, Text>>, office: Str, application: Str) -> Quarter? {
  quarter.parse(try (try offices.get(office)).get(application))
}

// The quarter that's written under the names of this move's office and application.
pub spec fn entry_for(
  move: Move,
  programme: Programme,
  offices: Map<Text, Map<Text, Text>>,
) -> Quarter? {
  office = try programme.offices.get(move.office)
  application = try programme.applications.get(move.application)
  entry(offices, office.name, application.name)
}

// Whether every entry is a quarter. Then a move that `entry_for` doesn't find is really missing.
pub spec fn StoredPlan.has_only_quarters(self) -> Bool {
  every _, applications in @offices {
    every _, when in applications { quarter.parse(when) is not none }
  }
}

// Whether the two say the same of every move that the programme doesn't have.
pub spec fn StoredPlan.matches_outside(self, programme: Programme, other: StoredPlan) -> Bool {
  every office: Text, application: Text {
    programme.has_move(office, application)
      or (entry(@offices, office, application) == entry(other.offices, office, application)
        and @pins.has((office, application)) == other.pins.has((office, application)))
  }
}

// Whether there's a pin under the names of this move's office and application.
pub spec fn is_pinned(move: Move, programme: Programme, pins: Set<(Text, Text)>) -> Bool {
  programme.offices.get(move.office) is some(office)
    and programme.applications.get(move.application) is some(application)
    and pins.has((office.name, application.name))
}

// Whether just these of the programme's moves are pinned.
pub spec fn StoredPlan.has_pins(self, programme: Programme, pins: Set<MoveId>) -> Bool {
  every id, move in programme.moves { is_pinned(move, programme, @pins) == pins.has(id) }
}

pub fn StoredPlan.empty() -> StoredPlan { StoredPlan { name: "", offices: Map() } }

pub fn StoredPlan.new(programme: Programme, named: NamedPlan) -> StoredPlan {
  proved require programme.fits(named.plan)

  claim result.name == named.name and result.has_only_quarters()
  claim result.agrees_with(programme, named.plan) and result.has_pins(programme, named.pins)

  // It has no move and no pin but the programme's.
  claim every office: Text, application: Text {
    programme.has_move(office, application)
      or (entry(result.offices, office, application) is none
        and not result.pins.has((office, application)))
  }

  StoredPlan.empty().updated(programme, named)
}

// Writes a plan over this one. The moves that the programme doesn't have keep their quarters and
// their pins.
pub fn StoredPlan.updated(self, programme: Programme, named: NamedPlan) -> StoredPlan {
  proved require programme.fits(named.plan) and @has_only_quarters()

  claim result.name == named.name and result.has_only_quarters()
  claim result.agrees_with(programme, named.plan) and result.matches_outside(programme, self)
  claim result.has_pins(programme, named.pins)

  var offices = copy @offices, pins = copy @pins
  for move, wave in named.plan {
    invariant every id in 0..move {
      entry_for(programme.moves[id], programme, offices) is some(when)
        and when == programme.first_wave + named.plan[id]
    }

    proof quarter.reads_back(programme.first_wave + wave)
    edit applications = offices.get_or_insert(programme.office_name(move), Map())
    applications[programme.application_of(move).name] = programme.wave_name(wave)
    pin = pin_for(programme, move)
    if named.pins.has(move) { pins.put(pin) } else { pins.swap_remove(pin) }
  }

  StoredPlan { name: named.name, offices, pins }
}

pub fn StoredPlan.unpin(edit self, programme: Programme, moves: [MoveId]) {
  claim @name == old @name and identical(@offices, old @offices)
  claim @matches_outside(programme, old self)

  for move in moves { @pins.swap_remove(pin_for(programme, move)) }
}

pub spec fn StoredPlan.is_in_a_wave(self, move: Move, programme: Programme) -> Bool {
  entry_for(move, programme, @offices) is some(when)
    and 0 <= when - programme.first_wave < programme.places.size
}

// Whether the plan has every move in the quarter that this one gives it.
pub spec fn StoredPlan.agrees_with(self, programme: Programme, plan: Plan) -> Bool {
  plan.size == programme.moves.size and every id, move in programme.moves {
    entry_for(move, programme, @offices) is some(when) and when == programme.first_wave + plan[id]
  }
}

// A move keeps its calendar quarter, or comes as close to it as the waves allow.
pub spec fn StoredPlan.wave_for(self, move: Move, programme: Programme) -> Int {
  match entry_for(move, programme, @offices) {
    some(when) => min(max(when - programme.first_wave, 0), programme.places.size - 1)
    none => programme.places.size - 1
  }
}

// A move that's outside the waves goes in the nearest one, and one that's missing in the last.
pub fn StoredPlan.restore(self, programme: Programme) -> Restored {
  claim result.named.name == @name and programme.fits(result.named.plan)
  claim every id, move in programme.moves { result.named.plan[id] == @wave_for(move, programme) }

  // The planner is told of just the moves that didn't keep their quarters.
  claim result.adjusted == programme.moves.count(move => not @is_in_a_wave(move, programme))

  // A move keeps its pin just if it keeps its quarter, and the planner is told of the others.
  claim every id, move in programme.moves {
    (was_pinned, is_kept) = (is_pinned(move, programme, @pins), @is_in_a_wave(move, programme))
    result.named.pins.has(id) == (was_pinned and is_kept)
      and result.unpinned.has(id) == (was_pinned and not is_kept)
  }

  claim every id in result.named.pins { id < programme.moves.size }
  claim every id in result.unpinned { id < programme.moves.size }

  var plan: Plan = [], adjusted: Size = 0, pins = Set<MoveId>(), unpinned = List<MoveId>()
  for move in 0..programme.moves.size {
    stored = @quarter_of(programme.office_name(move), programme.application_of(move).name)
    wave = if stored is some(when) {
      (when - programme.first_wave).clamp(0, programme.last_wave())
    } else {
      programme.last_wave()
    }

    is_kept = stored == programme.quarter_of(wave)
    if not is_kept { adjusted += 1 }
    if @pins.has(pin_for(programme, move)) {
      if is_kept { pins.add(move) } else { unpinned.push(move) }
    }

    plan.push(wave)
  }

  Restored { named: NamedPlan { name: @name, plan, pins }, adjusted, unpinned }
}

fn StoredPlan.quarter_of(self, office: Str, application: Str) -> Quarter? {
  quarter.parse(try (try @offices.get(office)).get(application))
}

// If the programme hasn't been edited, a plan comes back just as it was.
pub proof fn comes_back(programme: Programme, named: NamedPlan) {
  require programme.fits(named.plan), every move in named.pins { move < named.plan.size }

  claim StoredPlan(programme, named).restore(programme) == Restored { named, adjusted: 0 }

  back = StoredPlan(programme, named).restore(programme)
  prove every id in 0..programme.moves.size { not back.unpinned.has(id) }
  prove if back.unpinned.size > 0 { back.unpinned.has(back.unpinned[0]) }
  prove every id: MoveId { back.named.pins.has(id) == named.pins.has(id) }
}
