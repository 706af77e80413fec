// A plan as it's saved. It goes by names and calendar quarters, so that it still makes sense after
// the planner has edited the programme.
import json { Json }
import ./board { NamedPlan }
import ./programme { Move, Programme }
import ./quarter { Quarter }
import ./units { MoveId, Plan, Wave }

pub data StoredPlan {
  name: Text,
  // The quarter of each application of each office.
  offices: Map<Text, Map<Text, Text>>,
  // The office and the application of each pinned move. Only the draft has any.
  pins: Set<(Text, Text)> = Set(),
}

pub StoredPlan is Json {
  is_saved = true
  omits_defaults = true
}

// `adjusted` is the number of moves that the stored plan had in none of the programme's waves.
// `unpinned` are those of them that were pinned.
pub data Restored { named: NamedPlan, adjusted: Size, unpinned: List<MoveId> = [] }

// A move's office and application.
pub type MoveNames = (Text, Text)

fn names_of(programme: Programme, move: MoveId) -> MoveNames {
  (programme.office_name(move), programme.application_of(move).name)
}

// The quarter that's written under these names.
pub spec fn entry(offices: Map<Text, Map<Text, Text>>, office: Str, application: Str) -> Quarter? {
  quarter.parse(try (try offices.get(office)).get(application))
}

// The quarter that's written under the names of this move's office and application.
pub spec fn entry_for(
  move: Move,
  programme: Programme,
  offices: Map<Text, Map<Text, Text>>,
) -> Quarter? {
  office = try programme.offices.get(move.office)
  application = try programme.applications.get(move.application)
  entry(offices, office.name, application.name)
}

// Whether every entry is a quarter. Then a move that `entry_for` doesn't find is really missing.
pub spec fn StoredPlan.has_only_quarters(self) -> Bool {
  every _, applications in @offices {
    every _, when in applications { quarter.parse(when) is not none }
  }
}

// Whether the two say the same of every move that the programme doesn't have.
pub spec fn StoredPlan.matches_outside(self, programme: Programme, other: StoredPlan) -> Bool {
  every office: Text, application: Text {
    programme.has_move(office, application)
      or (entry(@offices, office, application) == entry(other.offices, office, application)
        and @pins.has((office, application)) == other.pins.has((office, application)))
  }
}

// Whether there's a pin under the names of this move's office and application.
pub spec fn is_pinned(move: Move, programme: Programme, pins: Set<(Text, Text)>) -> Bool {
  programme.offices.get(move.office) is some(office)
    and programme.applications.get(move.application) is some(application)
    and pins.has((office.name, application.name))
}

// Whether just these of the programme's moves are pinned.
pub spec fn StoredPlan.has_pins(self, programme: Programme, pins: Set<MoveId>) -> Bool {
  every id, move in programme.moves { is_pinned(move, programme, @pins) == pins.has(id) }
}

pub fn StoredPlan.empty() -> StoredPlan { StoredPlan { name: "", offices: Map() } }

pub fn StoredPlan.new(programme: Programme, named: NamedPlan) -> StoredPlan {
  proved require programme.fits(named.plan)

  claim result.name == named.name and result.has_only_quarters()
  claim result.agrees_with(programme, named.plan) and result.has_pins(programme, named.pins)

  // It has no move and no pin but the programme's.
  claim every office: Text, application: Text {
    programme.has_move(office, application)
      or (entry(result.offices, office, application) is none
        and not result.pins.has((office, application)))
  }

  StoredPlan.empty().updated(programme, named, accepts_waves: true)
}

// Whether each move that's unpinned, and in the wave that stands for its quarter in `earlier`,
// still has that quarter, and every other has its wave's.
pub spec fn StoredPlan.keeps_own_quarters(
  self,
  programme: Programme,
  named: NamedPlan,
  earlier: StoredPlan,
) -> Bool {
  named.plan.size == programme.moves.size and every id, move in programme.moves {
    is_untouched = named.plan[id] == earlier.wave_for(move, programme) and not named.pins.has(id)
    entry_for(move, programme, @offices) is some(when)
      and if is_untouched and entry_for(move, programme, earlier.offices) is some(own) {
        when == own
      } else {
        when == programme.first_wave + named.plan[id]
      }
  }
}

// Writes a plan over this one. The moves that the programme doesn't have keep their quarters and
// their pins. Unless it `accepts_waves`, a move whose quarter is outside the waves keeps that too,
// as long as it's unpinned and in the nearest wave.
pub fn StoredPlan.updated(
  self,
  programme: Programme,
  named: NamedPlan,
  accepts_waves: Bool,
) -> StoredPlan {
  proved require programme.fits(named.plan) and @has_only_quarters()

  claim result.name == named.name and result.has_only_quarters()
  claim result.has_pins(programme, named.pins) and result.matches_outside(programme, self)
  claim if accepts_waves {
    result.agrees_with(programme, named.plan)
  } else {
    result.keeps_own_quarters(programme, named, self)
  }

  var offices = copy @offices, pins = copy @pins
  for move, wave in named.plan {
    var when = programme.quarter_of(wave)
    if not accepts_waves
        and not named.pins.has(move)
        and @quarter_of(programme, move) is some(own) {
      if nearest_wave(programme, own) == wave { when = own }
    }

    proof quarter.reads_back(when)
    edit applications = offices.get_or_insert(programme.office_name(move), Map())
    applications[programme.application_of(move).name] = quarter.name(when)
    pin = names_of(programme, move)
    if named.pins.has(move) { pins.put(pin) } else { pins.swap_remove(pin) }
  }

  StoredPlan { name: named.name, offices, pins }
}

pub fn StoredPlan.unpin(edit self, programme: Programme, moves: [MoveId]) {
  claim @name == old @name and identical(@offices, old @offices)
  claim @matches_outside(programme, old self)

  for move in moves { @pins.swap_remove(names_of(programme, move)) }
}

// The moves that this plan has and the programme lacks, in the order of the file.
pub fn StoredPlan.missing_moves(self, programme: Programme) -> List<MoveNames> {
  var present = Set<MoveNames>(), missing = List<MoveNames>()
  for move in 0..programme.moves.size { present.add(names_of(programme, move)) }

  for office, applications in @offices {
    for application, _ in applications {
      if not present.has((office, application)) { missing.push((office, application)) }
    }
  }

  missing
}

pub spec fn StoredPlan.is_in_a_wave(self, move: Move, programme: Programme) -> Bool {
  entry_for(move, programme, @offices) is some(when)
    and 0 <= when - programme.first_wave < programme.places.size
}

// Whether the plan has every move in the quarter that this one gives it.
pub spec fn StoredPlan.agrees_with(self, programme: Programme, plan: Plan) -> Bool {
  plan.size == programme.moves.size and every id, move in programme.moves {
    entry_for(move, programme, @offices) is some(when) and when == programme.first_wave + plan[id]
  }
}

// A move keeps its calendar quarter, or comes as close to it as the waves allow.
pub spec fn StoredPlan.wave_for(self, move: Move, programme: Programme) -> Int {
  match entry_for(move, programme, @offices) {
    some(when) => min(max(when - programme.first_wave, 0), programme.places.size - 1)
    none => programme.places.size - 1
  }
}

// A move that's outside the waves goes in the nearest one, and one that's missing in the last.
pub fn StoredPlan.restore(self, programme: Programme) -> Restored {
  claim result.named.name == @name and programme.fits(result.named.plan)
  claim every id, move in programme.moves { result.named.plan[id] == @wave_for(move, programme) }

  // The planner is told of just the moves that didn't keep their quarters.
  claim result.adjusted == programme.moves.count(move => not @is_in_a_wave(move, programme))

  // A move keeps its pin just if it keeps its quarter, and the planner is told of the others.
  claim every id, move in programme.moves {
    (was_pinned, is_kept) = (is_pinned(move, programme, @pins), @is_in_a_wave(move, programme))
    result.named.pins.has(id) == (was_pinned and is_kept)
      and result.unpinned.has(id) == (was_pinned and not is_kept)
  }

  claim every id in result.named.pins { id < programme.moves.size }
  claim every id in result.unpinned { id < programme.moves.size }

  var plan: Plan = [], adjusted: Size = 0, pins = Set<MoveId>(), unpinned = List<MoveId>()
  for move in 0..programme.moves.size {
    stored = @quarter_of(programme, move)
    wave = if stored is some(when) { nearest_wave(programme, when) } else { programme.last_wave() }
    is_kept = stored == programme.quarter_of(wave)
    if not is_kept { adjusted += 1 }
    if @pins.has(names_of(programme, move)) {
      if is_kept { pins.add(move) } else { unpinned.push(move) }
    }

    plan.push(wave)
  }

  Restored { named: NamedPlan { name: @name, plan, pins }, adjusted, unpinned }
}

fn StoredPlan.quarter_of(self, programme: Programme, move: MoveId) -> Quarter? {
  applications = try @offices.get(programme.office_name(move))
  quarter.parse(try applications.get(programme.application_of(move).name))
}

fn nearest_wave(programme: Programme, when: Quarter) -> Wave {
  (when - programme.first_wave).clamp(0, programme.last_wave())
}

// If the programme hasn't been edited, a plan comes back just as it was.
pub proof fn comes_back(programme: Programme, named: NamedPlan) {
  require programme.fits(named.plan), every move in named.pins { move < named.plan.size }

  claim StoredPlan(programme, named).restore(programme) == Restored { named, adjusted: 0 }

  back = StoredPlan(programme, named).restore(programme)
  prove every id in 0..programme.moves.size { not back.unpinned.has(id) }
  prove if back.unpinned.size > 0 { back.unpinned.has(back.unpinned[0]) }
  prove every id: MoveId { back.named.pins.has(id) == named.pins.has(id) }
}
