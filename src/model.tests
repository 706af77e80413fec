// Writes small programmes as files, and compares the program's answers with those of a model that
// lives through the quarters one at a time. The model calls nothing of the program's.
import ./board { Board, NamedPlan }
import ./programme_file

pub const wave_count = 6

pub type Slot = Int where 0 <= it < wave_count
type Office = Int where 0 <= it < 4
type App = Int where 0 <= it < 3
pub type Pick = Int where 0 <= it < 2
type Head = Int where 0 <= it <= 5
pub type Offset = Int where -8 <= it <= 9
type Length = Int where 1 <= it <= 5
type Season = Int where 0 <= it < 4
type Order = Int where 0 <= it < orders.size

// The orders in which an office may list its applications.
const orders = [[0, 1, 2], [0, 2, 1], [1, 0, 2], [1, 2, 0], [2, 0, 1], [2, 1, 0]]

// The wave in which each office moves each application, if it has it.
pub type Waves = [[Slot; 3]; 4]

pub data Lease { cost: u8, earliest_end: Offset, term: Length }
pub data Software { contract: Pick, converter: Pick? }
pub data Staff { people: [Head; 3], lacks: List<App>, order: Order, blackouts: List<Offset> }
pub data Exchange { first: Office, second: Office, apps: List<App> }

pub data World {
  first_season: Season,
  places: [Head; wave_count],
  leases: [Lease; 2],
  converter_costs: [u8; 2],
  software: [Software; 3],
  staff: [Staff; 4],
  exchanges: List<Exchange>,
  waves: Waves,
}

// The last office lacks nothing, since a programme with nothing to move is refused.
fn World.has(self, office: Int, app: Int) -> Bool {
  office == 3 or not @staff[office].lacks.has(App(app))
}

// The office's applications, in the order in which the file lists them.
pub fn World.apps_of(self, office: Int) -> List<Int> {
  orders[@staff[office].order].filter(app => @has(office, app))
}

// Each move as (office, application), in the order in which the file lists them.
pub fn World.moves(self) -> List<(Int, Int)> {
  [0, 1, 2, 3].flat_map(office => @apps_of(office).map(app => (office, app)))
}

// The exchanges, without what a file is refused for: a link from an office to itself, or by an
// application that one of them lacks or that has no converter.
pub fn World.links(self) -> List<Exchange> {
  @exchanges.filter(link => link.first != link.second).map(link => Exchange {
    ..link,
    apps: link.apps.filter(app => {
      @has(link.first, app) and @has(link.second, app) and @software[app].converter is not none
    }),
  })
}

// The first wave is in 2030.
pub fn World.quarter_text(self, offset: Int) -> Text {
  count = 2030 * 4 + @first_season + offset
  "{count / 4}-Q{count % 4 + 1}"
}

const months = ["Jan", "Feb", "Mar", "Apr", "May", "Jun", "Jul", "Aug", "Sep", "Oct", "Nov", "Dec"]
const days_in_month = [31, 28, 31, 30, 31, 30, 31, 31, 30, 31, 30, 31]

pub fn World.first_day(self, offset: Int) -> Text {
  month = 3 * (@first_season + offset)
  "1 {months[month % 12]} {2030 + month / 12}"
}

pub fn World.last_day(self, offset: Int) -> Text {
  month = 3 * (@first_season + offset) + 2
  "{days_in_month[month % 12]} {months[month % 12]} {2030 + month / 12}"
}

fn items(count: Size, item: fn(Size) -> Text) -> Text { List.filled_by(count, item).join(",") }

pub fn World.file(self) -> Text {
  contracts = items(2, id => """
    \{"name": "k{id}", "cost_per_quarter": {@leases[id].cost}, "term_quarters": {@leases[id].term},
    "earliest_end": "{@quarter_text(@leases[id].earliest_end)}"}
    """)
  converters =
    items(2, id => "\{\"name\": \"c{id}\", \"cost_per_quarter\": {@converter_costs[id]}}")
  applications = items(3, id => {
    converter = if @software[id].converter is some(pick) {
      ", \"converter\": \"c{pick}\""
    } else {
      ""
    }

    "\{\"name\": \"a{id}\", \"contract\": \"k{@software[id].contract}\"{converter}}"
  })

  offices = items(4, id => {
    people = @apps_of(id).map(app => "\"a{app}\": {@staff[id].people[app]}").join(",")
    blackouts = @staff[id].blackouts.map(offset => "\"{@quarter_text(offset)}\"").join(",")
    "\{\"name\": \"o{id}\", \"people\": \{{people}}, \"blackouts\": [{blackouts}]}"
  })

  links = @links().map(link => {
    apps = link.apps.map(app => "\"a{app}\"").join(",")
    "\{\"offices\": [\"o{link.first}\", \"o{link.second}\"], \"applications\": [{apps}]}"
  })

  """
    \{"first_wave": "{@quarter_text(0)}", "trainer_places": [{items(wave_count, wave => "{@places[wave]}")}],
    "contracts": [{contracts}], "converters": [{converters}], "applications": [{applications}],
    "offices": [{offices}], "links": [{links.join(",")}]}
    """
}

// The plan as the program would save it.
pub fn World.stored_plan(self, name: Str) -> Text {
  offices = items(4, id => {
    waves = @apps_of(id).map(app => "\"a{app}\": \"{@quarter_text(@waves[id][app])}\"").join(",")
    "\"o{id}\": \{{waves}}"
  })

  "\{\"name\": \"{name}\", \"offices\": \{{offices}}}"
}

// The wave of `later` that's in the quarter in which this world makes that move, if it has the
// move. It may be before the first wave or after the last.
pub fn World.wave_in(self, later: World, office: Int, app: Int) -> Int? {
  if @has(office, app) { @first_season + @waves[office][app] - later.first_season } else { none }
}

pub data History {
  total: Int = 0,
  contract_costs: [Int; 2] = [0, 0],
  converter_costs: [Int; 2] = [0, 0],
  ends: [Int?; 2] = [none, none],
  // The last time that each contract renewed, and who was still there, as (office, application).
  renewals: [Int?; 2] = [none, none],
  stragglers: [List<(Int, Int)>; 2] = [[], []],
  runs: [List<Bool>; 2] = [[], []],
  booked: List<Int> = [],
  overfilled: List<Int> = [],
  // The moves that were made in a blackout, as (office, application).
  clashes: List<(Int, Int)> = [],
}

pub fn World.live_through(self) -> History {
  var history = History {}, has_moved = [[false; 3]; 4]
  var next_chance = [Int(@leases[0].earliest_end), Int(@leases[1].earliest_end)]
  links = @links()
  for now in 0..20 {
    var trained = 0
    for (office, app) in @moves() {
      if @waves[office][app] != now { continue }
      has_moved[office][app] = true
      trained += @staff[office].people[app]
      if @staff[office].blackouts.any(offset => offset == now) {
        history.clashes.push((office, app))
      }
    }

    if now < wave_count { history.booked.push(trained) }
    if now < wave_count and trained > @places[now] { history.overfilled.push(now) }

    for id in 0..2 {
      is_needed = links.any(link => link.apps.any(app => {
        @software[app].converter == Pick(id)
          and has_moved[link.first][app] != has_moved[link.second][app]
      }))

      if is_needed { history.converter_costs[id] += @converter_costs[id] }
      if now < wave_count { history.runs[id].push(is_needed) }
    }

    for id, lease in @leases {
      if history.ends[id] is not none { continue }
      history.contract_costs[id] += lease.cost
      while next_chance[id] < now { next_chance[id] += lease.term }
      if next_chance[id] > now { continue }

      left = @moves()
        .filter(((office, app)) => { @software[app].contract == id and not has_moved[office][app] })

      if left.is_empty() {
        history.ends[id] = now
      } else {
        (history.renewals[id], history.stragglers[id]) = (now, left)
      }
    }
  }

  history.total = history.contract_costs.sum() + history.converter_costs.sum()
  history
}

pub fn History.is_straggler(self, office: Int, app: Int) -> Bool {
  @stragglers.any(left => left.has((office, app)))
}

// The clashes, the people who have no place, and the total. Lower is better, in that order.
pub fn World.score(self) -> (Int, Int, Int) {
  history = @live_through()
  var unplaced = 0
  for now, booked in history.booked { unplaced += max(booked - @places[now], 0) }

  (history.clashes.size, unplaced, history.total)
}

// How much the total would rise if the office moved this application in another wave.
pub fn World.cost_of_moving(self, office: Int, app: Int, wave: Int) -> Int {
  var moved = copy self
  moved.waves[office][app] = Slot(wave)
  moved.live_through().total - @live_through().total
}

// The world in which all that isn't pinned, from the quarter `first` on, happens a quarter later.
// It's none if there aren't enough waves for that.
pub fn World.slipped(self, first: Int, is_pinned: [[Bool; 3]; 4]) -> World? {
  var later = copy self
  for now in first..wave_count {
    for (office, app) in @moves() {
      if @waves[office][app] != now or is_pinned[office][app] { continue }
      later.waves[office][app] = try Slot.of(now + 1)
    }
  }

  later
}

// The program's board for this world. It's what the model is compared with.
pub fn board_of(world: World) -> Board {
  plan: List<Size> = world.moves().map(((office, app)) => Size(world.waves[office][app]))
  Board(programme_file.read(world.file()), NamedPlan { name: "Draft", plan })
}

test "the charges and the marks match a model" (world: World) {
  board = board_of(world)
  (programme, assessed) = (board.programme.value, board.assessment)
  history = world.live_through()

  expect programme.moves.map(move => (Int(move.office), Int(move.application))) == world.moves()
  expect assessed.total == history.total
  expect assessed.booked == history.booked
  expect assessed.overfilled.map(wave => Int(wave)) == history.overfilled
  expect assessed.clashes.map(id => world.moves()[id]).sorted() == history.clashes.sorted()
  for id in 0..2 {
    expect history.ends[id] == Int(assessed.contracts[id].end)
    expect history.renewals[id] == assessed.contracts[id].missed_end.map(wave => Int(wave))
    expect history.runs[id] == assessed.converters[id].runs
  }

  for id, (office, app) in world.moves() {
    expect assessed.is_straggler(programme, id) == history.is_straggler(office, app)
  }
}

test "the cost of every possible move matches the model" (world: World) {
  board = board_of(world)
  for id, (office, app) in world.moves() {
    for wave in 0..wave_count {
      expect board.cost_of_moving(id, wave) == world.cost_of_moving(office, app, wave)
    }
  }
}

test "a slip matches the model" (world: World, first: Slot, is_pinned: [[Bool; 3]; 4]) {
  var board = board_of(world)
  for id, (office, app) in world.moves() {
    if is_pinned[office][app] { board.toggle_pin(id) }
  }

  before = board.current
  count = board.slip_from(first)
  later = world.slipped(first, is_pinned) else {
    expect count is none and board.current == before
    return
  }

  expect board.current == NamedPlan { ..before, plan: board_of(later).current.plan }
  expect board.assessment.total == later.live_through().total
  expect count
    == world.moves().count(((office, app)) => later.waves[office][app] != world.waves[office][app])
}
