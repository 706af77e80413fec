// Writes small programmes as files, and compares the program's answers with those of a model that
// lives through the quarters one at a time. The model calls nothing of the program's.
import ./assessment
import ./programme_file

const wave_count = 6

type Slot = Int where 0 <= it < wave_count
type Office = Int where 0 <= it < 4
type App = Int where 0 <= it < 3
type Pick = Int where 0 <= it < 2
type Head = Int where 0 <= it <= 5
type Offset = Int where -8 <= it <= 9
type Length = Int where 1 <= it <= 5

data Lease { cost: u8, earliest_end: Offset, term: Length }
data Software { contract: Pick, converter: Pick }
data Use { people: Head, wave: Slot }
data Exchange { first: Office, second: Office, app: App }

data World {
  places: [Head; wave_count],
  leases: [Lease; 2],
  converter_costs: [u8; 2],
  software: [Software; 3],
  used: [[Use; 3]; 4],
  exchanges: List<Exchange>,
}

// The first wave is 2030-Q2.
fn quarter_text(offset: Int) -> Text {
  count = 2030 * 4 + 1 + offset
  "{count / 4}-Q{count % 4 + 1}"
}

fn items(count: Size, item: fn(Size) -> Text) -> Text { List.filled_by(count, item).join(",") }

fn World.file(self) -> Text {
  contracts = items(2, id => """
    \{"name": "k{id}", "cost_per_quarter": {@leases[id].cost}, "term_quarters": {@leases[id].term},
    "earliest_end": "{quarter_text(@leases[id].earliest_end)}"}
    """)
  converters =
    items(2, id => "\{\"name\": \"c{id}\", \"cost_per_quarter\": {@converter_costs[id]}}")
  applications = items(3, id => """
    \{"name": "a{id}", "contract": "k{@software[id].contract}", "converter": "c{@software[id].converter}"}
    """)
  offices = items(4, id => {
    people = items(3, app => "\"a{app}\": {@used[id][app].people}")
    "\{\"name\": \"o{id}\", \"people\": \{{people}}}"
  })

  // An office always agrees with itself, and a file can't link it to itself.
  links = @exchanges.filter(link => link.first != link.second).map(link => """
    \{"offices": ["o{link.first}", "o{link.second}"], "applications": ["a{link.app}"]}
    """)

  """
    \{"first_wave": "{quarter_text(0)}", "trainer_places": [{items(wave_count, wave => "{@places[wave]}")}],
    "contracts": [{contracts}], "converters": [{converters}], "applications": [{applications}],
    "offices": [{offices}], "links": [{links.join(",")}]}
    """
}

data History {
  total: Int = 0,
  ends: [Int?; 2] = [none, none],
  // Who was still there the last time that each contract renewed, as (office, application).
  stragglers: [List<(Int, Int)>; 2] = [[], []],
  runs: [List<Bool>; 2] = [[], []],
  overfilled: List<Int> = [],
}

fn World.live_through(self) -> History {
  var history = History {}, has_moved = [[false; 3]; 4]
  var next_chance = [Int(@leases[0].earliest_end), Int(@leases[1].earliest_end)]
  for now in 0..20 {
    var trained = 0
    for office in 0..4 {
      for app in 0..3 {
        if @used[office][app].wave != now { continue }
        has_moved[office][app] = true
        trained += @used[office][app].people
      }
    }

    if now < wave_count and trained > @places[now] { history.overfilled.push(now) }

    for id in 0..2 {
      is_needed = @exchanges.any(
        link => @software[link.app].converter == id
          and has_moved[link.first][link.app] != has_moved[link.second][link.app]
      )
      if is_needed { history.total += @converter_costs[id] }
      if now < wave_count { history.runs[id].push(is_needed) }
    }

    for id, lease in @leases {
      if history.ends[id] is not none { continue }
      history.total += lease.cost
      while next_chance[id] < now { next_chance[id] += lease.term }
      if next_chance[id] > now { continue }

      left = @users_left(id, has_moved)
      if left.is_empty() { history.ends[id] = now } else { history.stragglers[id] = left }
    }
  }

  history
}

fn World.users_left(self, contract: Int, has_moved: [[Bool; 3]; 4]) -> List<(Int, Int)> {
  var left = List<(Int, Int)>()
  for office in 0..4 {
    for app in 0..3 {
      if @software[app].contract == contract and not has_moved[office][app] {
        left.push((office, app))
      }
    }
  }

  left
}

test "the charges and the marks match a model" (world: World) {
  programme = programme_file.read(world.file())
  plan: List<Size> =
    programme.moves.map(move => Size(world.used[move.office][move.application].wave))
  assessed = assessment.assess(programme, plan)
  history = world.live_through()

  expect programme.moves.size == 12
  expect assessed.total == history.total
  expect assessed.overfilled.map(wave => Int(wave)) == history.overfilled
  for id in 0..2 {
    expect history.ends[id] == Int(assessed.contracts[id].end)
    expect history.runs[id] == assessed.converters[id].runs
  }

  for id, move in programme.moves {
    expected = history.stragglers.any(left => left.has((move.office, move.application)))
    expect assessed.is_straggler(programme, id) == expected
  }
}
