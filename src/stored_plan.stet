// A plan as it's saved. It goes by names and calendar quarters, so that it still makes sense after
// the planner has edited the programme.
import json { Json }
import ./board { NamedPlan }
import ./programme { Programme }
import ./quarter
import ./units { Plan }

// `offices` has the quarter of each application of each office.
pub data StoredPlan { name: Text, offices: Map<Text, Map<Text, Text>> }

pub StoredPlan is Json { is_saved = true }

// `adjusted` is the number of moves that the stored plan had in none of the programme's waves.
pub data Restored { named: NamedPlan, adjusted: Size }

pub fn StoredPlan.new(programme: Programme, named: NamedPlan) -> StoredPlan {
  var offices = Map<Text, Map<Text, Text>>()
  for move, wave in named.plan {
    edit applications = offices.get_or_insert(programme.office_name(move), Map())
    applications[programme.application_of(move).name] = programme.wave_name(wave)
  }

  StoredPlan { name: named.name, offices }
}

// A move that's outside the waves goes in the nearest one, and one that's missing in the last.
pub fn StoredPlan.restore(self, programme: Programme) -> Restored {
  claim result.named.plan.size == programme.moves.size
  claim every wave in result.named.plan { wave < programme.places.size }

  var plan: Plan = [], adjusted: Size = 0
  for move in 0..programme.moves.size {
    stored = @quarter_of(programme.office_name(move), programme.application_of(move).name)
    wave = if stored is some(when) {
      (when - programme.first_wave).clamp(0, programme.last_wave())
    } else {
      programme.last_wave()
    }

    if stored != programme.quarter_of(wave) { adjusted += 1 }
    plan.push(wave)
  }

  Restored { named: NamedPlan { name: @name, plan }, adjusted }
}

fn StoredPlan.quarter_of(self, office: Str, application: Str) -> quarter.Quarter? {
  quarter.parse(try (try @offices.get(office)).get(application))
}
