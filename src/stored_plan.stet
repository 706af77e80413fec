// A plan as it's saved. It goes by names and calendar quarters, so that it still makes sense after
// the planner has edited the programme.
import json { Json }
import ./board { NamedPlan }
import ./programme { Move, Programme }
import ./quarter { Quarter }
import ./units { Plan }

// `offices` has the quarter of each application of each office.
pub data StoredPlan { name: Text, offices: Map<Text, Map<Text, Text>> }

pub StoredPlan is Json { is_saved = true }

// `adjusted` is the number of moves that the stored plan had in none of the programme's waves.
pub data Restored { named: NamedPlan, adjusted: Size }

// The quarter that's written under these names.
pub spec fn entry(offices: Map<Text, Map<Text, Text>>, office: Str, application: Str) -> Quarter? {
  quarter.parse(try (try offices.get(office)).get(application))
}

// The quarter that's written under the names of this move's office and application.
pub spec fn entry_for(
  move: Move,
  programme: Programme,
  offices: Map<Text, Map<Text, Text>>,
) -> Quarter? {
  office = try programme.offices.get(move.office)
  application = try programme.applications.get(move.application)
  entry(offices, office.name, application.name)
}

// Whether every entry is a quarter. Then a move that `entry_for` doesn't find is really missing.
pub spec fn StoredPlan.has_only_quarters(self) -> Bool {
  every _, applications in @offices {
    every _, when in applications { quarter.parse(when) is not none }
  }
}

// Whether the two say the same of every move that the programme doesn't have.
pub spec fn StoredPlan.matches_outside(self, programme: Programme, other: StoredPlan) -> Bool {
  every office: Text, application: Text {
    programme.has_move(office, application)
      or entry(@offices, office, application) == entry(other.offices, office, application)
  }
}

pub fn StoredPlan.empty() -> StoredPlan { StoredPlan { name: "", offices: Map() } }

pub fn StoredPlan.new(programme: Programme, named: NamedPlan) -> StoredPlan {
  proved require programme.fits(named.plan)

  claim result.name == named.name and result.has_only_quarters()
  claim result.agrees_with(programme, named.plan)

  // It has no move but the programme's.
  claim every office: Text, application: Text {
    programme.has_move(office, application) or entry(result.offices, office, application) is none
  }

  StoredPlan.empty().updated(programme, named)
}

// Writes a plan over this one. The moves that the programme doesn't have keep their quarters.
pub fn StoredPlan.updated(self, programme: Programme, named: NamedPlan) -> StoredPlan {
  proved require programme.fits(named.plan) and @has_only_quarters()

  claim result.name == named.name and result.has_only_quarters()
  claim result.agrees_with(programme, named.plan) and result.matches_outside(programme, self)

  var offices = copy @offices
  for move, wave in named.plan {
    invariant every id in 0..move {
      entry_for(programme.moves[id], programme, offices) is some(when)
        and when == programme.first_wave + named.plan[id]
    }

    proof quarter.reads_back(programme.first_wave + wave)
    edit applications = offices.get_or_insert(programme.office_name(move), Map())
    applications[programme.application_of(move).name] = programme.wave_name(wave)
  }

  StoredPlan { name: named.name, offices }
}

pub spec fn StoredPlan.is_in_a_wave(self, move: Move, programme: Programme) -> Bool {
  entry_for(move, programme, @offices) is some(when)
    and 0 <= when - programme.first_wave < programme.places.size
}

// Whether the plan has every move in the quarter that this one gives it.
pub spec fn StoredPlan.agrees_with(self, programme: Programme, plan: Plan) -> Bool {
  plan.size == programme.moves.size and every id, move in programme.moves {
    entry_for(move, programme, @offices) is some(when) and when == programme.first_wave + plan[id]
  }
}

// A move keeps its calendar quarter, or comes as close to it as the waves allow.
pub spec fn StoredPlan.wave_for(self, move: Move, programme: Programme) -> Int {
  match entry_for(move, programme, @offices) {
    some(when) => min(max(when - programme.first_wave, 0), programme.places.size - 1)
    none => programme.places.size - 1
  }
}

// A move that's outside the waves goes in the nearest one, and one that's missing in the last.
pub fn StoredPlan.restore(self, programme: Programme) -> Restored {
  claim result.named.name == @name and programme.fits(result.named.plan)
  claim every id, move in programme.moves { result.named.plan[id] == @wave_for(move, programme) }

  // The planner is told of just the moves that didn't keep their quarters.
  claim result.adjusted == programme.moves.count(move => not @is_in_a_wave(move, programme))

  var plan: Plan = [], adjusted: Size = 0
  for move in 0..programme.moves.size {
    stored = @quarter_of(programme.office_name(move), programme.application_of(move).name)
    wave = if stored is some(when) {
      (when - programme.first_wave).clamp(0, programme.last_wave())
    } else {
      programme.last_wave()
    }

    if stored != programme.quarter_of(wave) { adjusted += 1 }
    plan.push(wave)
  }

  Restored { named: NamedPlan { name: @name, plan }, adjusted }
}

fn StoredPlan.quarter_of(self, office: Str, application: Str) -> Quarter? {
  quarter.parse(try (try @offices.get(office)).get(application))
}

// If the programme hasn't been edited, a plan comes back just as it was.
pub proof fn comes_back(programme: Programme, named: NamedPlan) {
  require programme.fits(named.plan)

  claim StoredPlan(programme, named).restore(programme) == Restored { named, adjusted: 0 }
}
