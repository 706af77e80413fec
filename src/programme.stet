// The facts that every plan starts from: the offices, their applications, and what has to be paid.
import ./contracts { Contract }
import ./converters { Converter }
import ./quarter { Quarter }
import ./units { MoveId, People, Plan, Wave }

// `contract` and `converter` are positions in the programme's lists.
pub data Application { name: Text, contract: Size, converter: Size? }

// One office changing one application. `people` is how many have to be trained for that.
pub data Move { office: Size, application: Size, people: People }

// How many people the trainers can take in each wave.
pub type Places = List<People> where it.size >= 1, "must have at least one wave"

pub data Programme {
  first_wave: Quarter,
  places: Places,
  offices: List<Text>,
  applications: List<Application>,
  // An office's moves are next to each other.
  moves: List<Move>,
  contracts: List<Contract>,
  converters: List<Converter>,
}

pub fn Programme.wave_count(self) -> Size { @places.size }

pub fn Programme.last_wave(self) -> Wave { @places.size - 1 }

pub fn Programme.quarter_of(self, wave: Wave) -> Quarter { @first_wave + wave }

pub fn Programme.wave_name(self, wave: Wave) -> Text { quarter.name(@quarter_of(wave)) }

pub fn Programme.end_date(self, wave: Wave) -> Text { quarter.last_day(@quarter_of(wave)) }

pub fn Programme.office_name(self, move: MoveId) -> Str { @offices[@moves[move].office] }

pub fn Programme.application_of(self, move: MoveId) -> read Application {
  @applications[@moves[move].application]
}

pub fn Programme.moves_of(self, office: Size) -> List<MoveId> {
  var found = List<MoveId>()
  for id, move in @moves {
    if move.office == office { found.push(id) }
  }

  found
}

// Returns a plan to start from. Each move goes in the first wave that has room for it, or in the
// last wave if none has.
pub fn Programme.first_plan(self) -> Plan {
  claim result.size == @moves.size and every wave in result { wave < @places.size }

  var room: List<People> = copy @places, plan: Plan = []
  for move in @moves {
    if room.find_where(free => free >= move.people) is some(wave) {
      room[wave] -= move.people
      plan.push(wave)
    } else {
      plan.push(@last_wave())
    }
  }

  plan
}
