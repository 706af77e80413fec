// The terms in which the claims speak of a stored plan. They're kept apart from the code that they
// judge, however alike the two look.
part of stored_plan

// The quarter that's written under these names.
pub spec fn entry(offices: Map<Text, Map<Text, Text>>, office: Str, application: Str) -> Quarter? {
  quarter.parse(try (try offices.get(office)).get(application))
}

// The quarter that's written under the names of this move's office and application.
pub spec fn entry_for(
  move: Move,
  programme: Programme,
  offices: Map<Text, Map<Text, Text>>,
) -> Quarter? {
  office = try programme.offices.get(move.office)
  application = try programme.applications.get(move.application)
  entry(offices, office.name, application.name)
}

pub spec fn StoredPlan.has_entry(self, office: Str, application: Str) -> Bool {
  @offices.get(office) is some(applications) and applications.has(application)
}

// Whether every entry is a quarter. Then a move that `entry_for` doesn't find is really missing.
pub spec fn StoredPlan.has_only_quarters(self) -> Bool {
  every _, applications in @offices {
    every _, when in applications { quarter.parse(when) is not none }
  }
}

// Whether there's a pin under the names of this move's office and application.
pub spec fn is_pinned(move: Move, programme: Programme, pins: Set<MoveNames>) -> Bool {
  programme.offices.get(move.office) is some(office)
    and programme.applications.get(move.application) is some(application)
    and pins.has((office.name, application.name))
}

// Whether just these of the programme's moves are pinned.
pub spec fn StoredPlan.has_pins(self, programme: Programme, pins: Set<MoveId>) -> Bool {
  every id, move in programme.moves { is_pinned(move, programme, @pins) == pins.has(id) }
}

// Whether the plan has every move in the quarter that this one gives it.
pub spec fn StoredPlan.agrees_with(self, programme: Programme, plan: Plan) -> Bool {
  plan.size == programme.moves.size and every id, move in programme.moves {
    entry_for(move, programme, @offices) is some(when) and when == programme.first_wave + plan[id]
  }
}

// Whether the two say the same of every move that the programme doesn't have.
pub spec fn StoredPlan.matches_outside(self, programme: Programme, other: StoredPlan) -> Bool {
  every office: Text, application: Text {
    programme.has_move(office, application)
      or (entry(@offices, office, application) == entry(other.offices, office, application)
        and @pins.has((office, application)) == other.pins.has((office, application)))
  }
}

// Whether it has the plan's name and pins, and says what `earlier` did of every move that the
// programme doesn't have.
pub spec fn StoredPlan.is_update_of(
  self,
  earlier: StoredPlan,
  programme: Programme,
  named: NamedPlan,
) -> Bool {
  @name == named.name
    and @has_only_quarters()
    and @has_pins(programme, named.pins)
    and @matches_outside(programme, earlier)
}

pub spec fn StoredPlan.is_in_a_wave(self, move: Move, programme: Programme) -> Bool {
  entry_for(move, programme, @offices) is some(when)
    and 0 <= when - programme.first_wave < programme.places.size
}

// A move keeps its calendar quarter, or comes as close to it as the waves allow.
pub spec fn StoredPlan.wave_for(self, move: Move, programme: Programme) -> Int {
  match entry_for(move, programme, @offices) {
    some(when) => min(max(when - programme.first_wave, 0), programme.places.size - 1)
    none => programme.places.size - 1
  }
}

// A move keeps the quarter that this plan gives it while it's unpinned, and in the wave that stands
// for that quarter. Otherwise it has its wave's.
spec fn StoredPlan.own_quarter(
  self,
  id: Int,
  move: Move,
  programme: Programme,
  named: NamedPlan,
) -> Int? {
  wave = try named.plan.get(id)
  is_untouched = wave == @wave_for(move, programme) and not named.pins.has(id)
  if is_untouched and entry_for(move, programme, @offices) is some(own) { return own }
  programme.first_wave + wave
}

pub spec fn StoredPlan.keeps_own_quarters(
  self,
  programme: Programme,
  named: NamedPlan,
  earlier: StoredPlan,
) -> Bool {
  every id, move in programme.moves {
    entry_for(move, programme, @offices) is some(when)
      and earlier.own_quarter(id, move, programme, named) is some(own)
      and when == own
  }
}
