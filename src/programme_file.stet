// Reads the file in which a planner describes the programme. It links things by their names.
import json { Json }
import ./contracts { Contract, Term }
import ./converters { Converter, Link }
import ./programme { Application, Move, Places, Programme }
import ./quarter { Quarter }
import ./units { Money, MoveId, People }

pub const sample: [u8] = embed "sample.json"

pub data Mistake { message: Text }

type Name = Text where not it.is_blank(), "can't be blank"

data ContractEntry { name: Name, cost_per_quarter: Money, earliest_end: Text, term_quarters: Term }
data ConverterEntry { name: Name, cost_per_quarter: Money }
data ApplicationEntry { name: Name, contract: Text, converter: Text? }
data OfficeEntry { name: Name, people: Map<Text, People> }
data LinkEntry { offices: (Text, Text), applications: List<Text> }

data File is Json {
  first_wave: Text,
  trainer_places: Places,
  contracts: List<ContractEntry>,
  converters: List<ConverterEntry> = [],
  applications: List<ApplicationEntry>,
  offices: List<OfficeEntry>,
  links: List<LinkEntry> = [],
}

// The position of each name in one of the file's lists.
type Names { kind: Text, positions: Map<Text, Size> }

fn Names.new(kind: Str, names: [Name]) -> Names {
  var positions = Map<Text, Size>()
  for position, name in names {
    if positions.has(name) {
      fail Mistake { message: "the {kind} \"{name}\" is listed twice" }
    }

    positions[name] = position
  }

  Names { kind, positions }
}

fn Names.find(self, name: Str) -> Size {
  @positions.get(name) else fail Mistake { message: "there's no {@kind} named \"{name}\"" }
}

pub fn read(contents: [u8]) -> Programme {
  file = json.decode_strict<File>(contents) catch e { fail Mistake { message: "{e}" } }
  first_wave = read_quarter(file.first_wave)
  if first_wave + file.trainer_places.size - 1 > quarter.latest {
    fail Mistake { message: "the waves go past the year 9999, so a plan couldn't be saved" }
  }

  var programme = Programme {
    first_wave,
    places: file.trainer_places,
    offices: file.offices.map(office => office.name),
    applications: read_applications(file),
    moves: [],
    contracts: file.contracts.map(entry => read_contract(entry, first_wave)),
    converters: file.converters.map(entry => {
      Converter { name: entry.name, cost_per_quarter: entry.cost_per_quarter, links: [] }
    }),
  }

  applications = Names("application", file.applications.map(entry => entry.name))
  add_moves(edit programme, file.offices, applications)
  add_links(edit programme, file, applications)
  if programme.moves.is_empty() {
    fail Mistake { message: "no office has an application to move" }
  }

  if highest_total(programme) > Int.max_value() {
    fail Mistake { message: "the costs are too large to add up" }
  }

  programme
}

fn read_quarter(text: Str) -> Quarter {
  quarter.parse(text) else fail Mistake { message: "\"{text}\" isn't a quarter such as 2027-Q3" }
}

fn read_contract(entry: ContractEntry, first_wave: Quarter) -> Contract {
  Contract {
    name: entry.name,
    cost_per_quarter: entry.cost_per_quarter,
    earliest_end: i32(read_quarter(entry.earliest_end) - first_wave),
    term: entry.term_quarters,
    users: [],
  }
}

fn read_applications(file: File) -> List<Application> {
  contracts = Names("contract", file.contracts.map(entry => entry.name))
  converters = Names("converter", file.converters.map(entry => entry.name))
  file.applications.map(entry => Application {
    name: entry.name,
    contract: contracts.find(entry.contract),
    converter: if entry.converter is some(name) { converters.find(name) } else { none },
  })
}

fn add_moves(edit programme: Programme, offices: [OfficeEntry], applications: Names) {
  for office, entry in offices {
    for name, people in entry.people {
      application = applications.find(name)
      contract = programme.applications[application].contract
      programme.contracts[contract].users.push(programme.moves.size)
      programme.moves.push(Move { office, application, people })
    }
  }
}

fn add_links(edit programme: Programme, file: File, applications: Names) {
  offices = Names("office", file.offices.map(entry => entry.name))
  var moves = Map<(Size, Size), MoveId>()
  for id, move in programme.moves { moves[(move.office, move.application)] = id }

  for entry in file.links {
    (first_name, second_name) = entry.offices
    (first, second) = (offices.find(first_name), offices.find(second_name))
    if first == second {
      fail Mistake { message: "\"{first_name}\" is linked to itself" }
    }

    for name in entry.applications {
      application = applications.find(name)
      intro = "\"{first_name}\" and \"{second_name}\" are linked by \"{name}\""
      (some(first_move), some(second_move)) = (
        moves.get((first, application)),
        moves.get((second, application)),
      ) else fail Mistake { message: "{intro}, but they don't both use it" }
      converter = programme.applications[application].converter
        else fail Mistake { message: "{intro}, but it has no converter" }
      programme.converters[converter].links.push(Link { first: first_move, second: second_move })
    }
  }
}

// No plan costs more than this.
fn highest_total(programme: Programme) -> i128 {
  waves = programme.wave_count()
  programme.converters.sum(converter => i128(converter.cost_per_quarter) * waves)
    + programme.contracts.sum(contract => {
      i128(contract.cost_per_quarter) * (max(Int(contract.earliest_end), waves) + contract.term)
    })
}
