// The facts that every plan starts from: the offices, their applications, and what has to be paid.
import ./contracts { Contract }
import ./converters { Converter, Link }
import ./quarter { Quarter }
import ./units { MoveId, People, Plan, Wave }

// `contract` and `converter` are positions in the programme's lists.
pub data Application { name: Text, contract: Size, converter: Size? }

// Only the board's rows show `short_name`. Plans and files go by `name`.
// `blackouts` are the quarters in which it can't move, and may be outside the waves.
pub data Office { name: Text, short_name: Text?, blackouts: Set<Quarter> = Set() }

// One office changing one application. `people` is how many have to be trained for that.
pub data Move { office: Size, application: Size, people: People }

// How many people the trainers can take in each wave.
pub type Places = List<People> where it.size >= 1, "must have at least one wave"

pub type Programme {
  pub readonly first_wave: Quarter,
  // The waves before this quarter are over. It may be outside the waves.
  pub readonly next_wave: Quarter?,
  pub readonly places: Places,
  pub readonly offices: List<Office>,
  pub readonly applications: List<Application>,
  // An office's moves are next to each other.
  pub readonly moves: List<Move> = [],
  pub readonly contracts: List<Contract>,
  pub readonly converters: List<Converter>,
}
  // A saved plan can name every wave, and can tell any two moves apart by their names.
  claim @first_wave + @places.size - 1 <= quarter.latest
  claim are_distinct(@offices.map(office => office.name))
  claim are_distinct(@applications.map(application => application.name))
  claim every later in 0..@moves.size {
    every earlier in 0..later { not @moves[earlier].is_same_as(@moves[later]) }
  }

  // Every position is in its list.
  claim every application in @applications { application.is_within(@contracts, @converters) }
  claim every move in @moves {
    move.office < @offices.size and move.application < @applications.size
  }

  // A contract's users are just the moves of its applications, once each.
  claim every id, contract in @contracts {
    (every user in contract.users { @uses_contract(user, id) })
      and (every move in 0..@moves.size {
        if @uses_contract(move, id) { contract.users.has(move) }
      })
      and every at in 1..contract.users.size { contract.users[at - 1] < contract.users[at] }
  }

  // A link joins two moves of one application, and belongs to that application's converter.
  claim every id, converter in @converters {
    every link in converter.links {
      @uses_converter(link.first, id)
        and @uses_converter(link.second, id)
        and @moves[link.first].application == @moves[link.second].application
    }
  }

pub spec fn are_distinct(names: [Text]) -> Bool {
  every later in 0..names.size {
    every earlier in 0..later { names[earlier] != names[later] }
  }
}

pub spec fn Move.is_same_as(self, other: Move) -> Bool {
  @office == other.office and @application == other.application
}

pub spec fn Application.is_within(self, contracts: [Contract], converters: [Converter]) -> Bool {
  @contract < contracts.size and if @converter is some(id) { id < converters.size }
}

pub spec fn Programme.uses_contract(self, move: Int, id: Int) -> Bool {
  @moves.get(move) is some(found)
    and @applications.get(found.application) is some(used)
    and used.contract == id
}

pub spec fn Programme.uses_converter(self, move: Int, id: Int) -> Bool {
  @moves.get(move) is some(found)
    and @applications.get(found.application) is some(used)
    and used.converter is some(own)
    and own == id
}

pub spec fn Programme.has_move(self, office: Str, application: Str) -> Bool {
  any move in @moves {
    @offices.get(move.office) is some(mover)
      and @applications.get(move.application) is some(used)
      and mover.name == office
      and used.name == application
  }
}

// Whether the plan puts each move in one of the waves.
pub spec fn Programme.fits(self, plan: Plan) -> Bool {
  plan.size == @moves.size and every wave in plan { wave < @places.size }
}

// Returns a programme that has no moves or links yet.
pub fn Programme.new(
  first_wave: Quarter,
  take places: Places,
  take offices: List<Office>,
  take applications: List<Application>,
  take contracts: List<Contract>,
  take converters: List<Converter>,
  next_wave: Quarter? = none,
) -> Programme {
  proved require first_wave + places.size - 1 <= quarter.latest
  proved require are_distinct(offices.map(office => office.name))
  proved require are_distinct(applications.map(application => application.name))
  proved require every application in applications { application.is_within(contracts, converters) }
  proved require every contract in contracts { contract.users.is_empty() }
  proved require every converter in converters { converter.links.is_empty() }

  Programme { first_wave, next_wave, places, offices, applications, contracts, converters }
}

pub fn Programme.add_move(edit self, move: Move) {
  require move.office < @offices.size, move.application < @applications.size
  proved require every earlier in @moves { not earlier.is_same_as(move) }

  @contracts[@applications[move.application].contract].users.push(@moves.size)
  @moves.push(move)
}

// Returns false if the application has no converter.
pub fn Programme.add_link(edit self, link: Link) -> Bool {
  require @moves[link.first].application == @moves[link.second].application

  converter = @application_of(link.first).converter else return false
  @converters[converter].links.push(link)
  true
}

pub fn Programme.wave_count(self) -> Size { @places.size }

pub fn Programme.last_wave(self) -> Wave { @places.size - 1 }

pub spec fn Programme.is_over(self, wave: Int) -> Bool {
  @next_wave is some(next) and @first_wave + wave < next
}

// The first wave that isn't over. It's after the last one if they all are.
pub fn Programme.first_open_wave(self) -> Wave {
  claim every wave: Wave { @is_over(wave) == (wave < result) }

  if @next_wave is some(next) { max(next - @first_wave, 0) } else { 0 }
}

pub fn Programme.wave_quarter(self, wave: Wave) -> Quarter { @first_wave + wave }

pub fn Programme.wave_name(self, wave: Wave) -> Text { quarter.name(@wave_quarter(wave)) }

pub fn Programme.end_date(self, wave: Wave) -> Text { quarter.last_day(@wave_quarter(wave)) }

pub fn Programme.office_of(self, move: MoveId) -> read Office { @offices[@moves[move].office] }

pub fn Programme.office_name(self, move: MoveId) -> Str { @office_of(move).name }

pub fn Programme.application_of(self, move: MoveId) -> read Application {
  @applications[@moves[move].application]
}

// Whether this move would fall in one of its office's blackouts, if it were in this wave.
pub fn Programme.is_clash(self, move: MoveId, wave: Wave) -> Bool {
  @office_of(move).blackouts.has(@wave_quarter(wave))
}

pub fn Programme.moves_of(self, office: Size) -> List<MoveId> {
  var found = List<MoveId>()
  for id, move in @moves {
    if move.office == office { found.push(id) }
  }

  found
}

// Returns a plan to start from. Each move goes in the first wave that has room for it, or in the
// last wave if none has.
pub fn Programme.first_plan(self) -> Plan {
  claim @fits(result)

  var room: List<People> = copy @places, plan: Plan = []
  for move in @moves {
    if room.find_where(free => free >= move.people) is some(wave) {
      room[wave] -= move.people
      plan.push(wave)
    } else {
      plan.push(@last_wave())
    }
  }

  plan
}
