// Reads the file in which a planner describes the programme. It links things by their names.
import json { Json }
import ./contracts { Contract, Term }
import ./converters { Converter, Link }
import ./programme { Application, Move, Office, Places, Programme, are_distinct }
import ./quarter { Quarter }
import ./units { Money, MoveId, People }

pub const sample: [u8] = embed "sample.json"

pub data Mistake { message: Text }

type Name = Text where not it.is_blank(), "can't be blank"

data ContractEntry { name: Name, cost_per_quarter: Money, earliest_end: Text, term_quarters: Term }
data ConverterEntry { name: Name, cost_per_quarter: Money }
data ApplicationEntry { name: Name, contract: Text, converter: Text? }
data LinkEntry { offices: (Text, Text), applications: List<Text> }

data OfficeEntry {
  name: Name,
  short_name: Text?,
  people: Map<Text, People>,
  blackouts: List<Text> = [],
}

data File is Json {
  first_wave: Text,
  next_wave: Text?,
  trainer_places: Places,
  contracts: List<ContractEntry>,
  converters: List<ConverterEntry> = [],
  applications: List<ApplicationEntry>,
  offices: List<OfficeEntry>,
  links: List<LinkEntry> = [],
}

// The position of each name in one of the file's lists.
type Names { kind: Text, positions: Map<Text, Size> }

// Whether each of these names leads to its position, and no other name leads anywhere.
spec fn Names.lists(self, names: [Text]) -> Bool {
  (every at, name in names { @positions.get(name) is some(found) and found == at })
    and every name, at in @positions { at < names.size and names[at] == name }
}

fn Names.new(kind: Str, names: [Text]) -> Names {
  claim if succeeds { result.lists(names) and are_distinct(names) }

  var positions = Map<Text, Size>()
  for position, name in names {
    if positions.has(name) {
      fail Mistake { message: "the {kind} \"{name}\" is listed twice" }
    }

    positions[name] = position
  }

  Names { kind, positions }
}

fn Names.find(self, name: Str) -> Size {
  @positions.get(name) else fail Mistake { message: "there's no {@kind} named \"{name}\"" }
}

pub fn read(contents: [u8]) -> Programme {
  file = json.decode_strict<File>(contents) catch e { fail Mistake { message: "{e}" } }
  first_wave = read_quarter(file.first_wave)
  if first_wave + file.trainer_places.size - 1 > quarter.latest {
    fail Mistake { message: "the waves go past the year 9999, so a plan couldn't be saved" }
  }

  listed_offices = file.offices.map(entry => read_office(entry))
  listed = read_applications(file)
  applications = Names("application", listed.map(application => application.name))
  offices = Names("office", listed_offices.map(office => office.name))
  check_short_names(listed_offices, offices)
  var programme = Programme(
    first_wave,
    file.trainer_places,
    listed_offices,
    listed,
    file.contracts.map(entry => read_contract(entry, first_wave)),
    file.converters.map(entry => {
      Converter { name: entry.name, cost_per_quarter: entry.cost_per_quarter, links: [] }
    }),
    file.next_wave.map(text => read_quarter(text, "next_wave: ")),
  )

  add_moves(edit programme, file.offices, applications)
  add_links(edit programme, file.links, offices, applications)
  if programme.moves.is_empty() {
    fail Mistake { message: "no office has an application to move" }
  }

  if highest_total(programme) > Int.max_value() {
    fail Mistake { message: "the costs are too large to add up" }
  }

  programme
}

// `intro` says where the text is.
fn read_quarter(text: Str, intro: Str = "") -> Quarter {
  quarter.parse(text) else fail Mistake { message: intro + quarter.complaint(text) }
}

fn read_office(entry: OfficeEntry) -> Office {
  intro = "the blackouts of \"{entry.name}\": "
  blackouts = Set.of(entry.blackouts.map(text => read_quarter(text, intro)))
  Office { name: entry.name, short_name: entry.short_name, blackouts }
}

fn check_short_names(offices: [Office], names: Names) {
  var owners = copy names.positions
  for position, office in offices {
    short_name = office.short_name else continue
    intro = "the short name of \"{office.name}\""
    if short_name.is_blank() { fail Mistake { message: "{intro} can't be blank" } }
    if owners.get_or_insert(short_name, position) != position {
      fail Mistake { message: "{intro} is \"{short_name}\", which another office has" }
    }
  }
}

fn read_contract(entry: ContractEntry, first_wave: Quarter) -> Contract {
  Contract {
    name: entry.name,
    cost_per_quarter: entry.cost_per_quarter,
    earliest_end: i32(read_quarter(entry.earliest_end) - first_wave),
    term: entry.term_quarters,
    users: [],
  }
}

fn read_applications(file: File) -> List<Application> {
  claim if succeeds {
    every application in result {
      application.contract < file.contracts.size
        and if application.converter is some(id) { id < file.converters.size }
    }
  }

  contracts = Names("contract", file.contracts.map(entry => entry.name))
  converters = Names("converter", file.converters.map(entry => entry.name))
  var applications = List<Application>()
  for entry in file.applications {
    applications.push(Application {
      name: entry.name,
      contract: contracts.find(entry.contract),
      converter: if entry.converter is some(name) { converters.find(name) } else { none },
    })
  }

  applications
}

fn add_moves(edit programme: Programme, offices: [OfficeEntry], applications: Names) {
  proved require programme.moves.is_empty()
  proved require applications.lists(programme.applications.map(application => application.name))

  for office, entry in offices {
    invariant every move in programme.moves { move.office < office }

    for name, people in entry.people {
      invariant every move in programme.moves {
        move.office < office
          or (move.office == office
            and not _rest.has(programme.applications[move.application].name))
      }

      programme.add_move(Move { office, application: applications.find(name), people })
    }
  }
}

fn add_links(edit programme: Programme, links: [LinkEntry], offices: Names, applications: Names) {
  var moves = Map<(Size, Size), MoveId>()
  for id, move in programme.moves { moves[(move.office, move.application)] = id }

  for entry in links {
    (first_name, second_name) = entry.offices
    (first, second) = (offices.find(first_name), offices.find(second_name))
    if first == second {
      fail Mistake { message: "\"{first_name}\" is linked to itself" }
    }

    for name in entry.applications {
      application = applications.find(name)
      intro = "\"{first_name}\" and \"{second_name}\" are linked by \"{name}\""
      (some(first_move), some(second_move)) = (
        moves.get((first, application)),
        moves.get((second, application)),
      ) else fail Mistake { message: "{intro}, but they don't both use it" }
      if not programme.add_link(Link { first: first_move, second: second_move }) {
        fail Mistake { message: "{intro}, but it has no converter" }
      }
    }
  }
}

// No plan costs more than this.
fn highest_total(programme: Programme) -> i128 {
  waves = programme.wave_count()
  programme.converters.sum(converter => i128(converter.cost_per_quarter) * waves)
    + programme.contracts.sum(contract => {
      i128(contract.cost_per_quarter) * (max(Int(contract.earliest_end), waves) + contract.term)
    })
}
