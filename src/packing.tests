import ./board { NamedPlan }
import ./programme_file
import ./tests/helpers/searches { find_better }

// 100 offices of 10 people each have three applications, and a chain of links joins them all. The
// first plan goes office by office, so it pays for everything until the last wave.
fn chain(places: Int, blackouts: Str = "") -> Frozen<Programme> {
  offices = List.filled_by(100, at => {
    "\{\"name\": \"o{at}\", \"people\": \{\"A\": 10, \"B\": 10, \"C\": 10}, \"blackouts\": [{if at == 99 { blackouts } else { "" }}]}"
  })

  links = List.filled_by(99, at => {
    "\{\"offices\": [\"o{at}\", \"o{at + 1}\"], \"applications\": [\"A\", \"B\", \"C\"]}"
  })

  prices = [("A", 100), ("B", 300), ("C", 200)]
  contracts = prices.map(((name, price)) => """
    \{"name": "{name}", "cost_per_quarter": {price}, "earliest_end": "2030-Q1", "term_quarters": 1}
    """)
  converters = prices.map(((name, _)) => "\{\"name\": \"{name}\", \"cost_per_quarter\": 1000}")
  applications = prices.map(((name, _)) => """
    \{"name": "{name}", "contract": "{name}", "converter": "{name}"}
    """)
  Frozen.of(programme_file.read("""
    \{"first_wave": "2030-Q1", "trainer_places": [{places}, {places}, {places}, {places}],
    "contracts": [{contracts.join(",")}], "converters": [{converters.join(",")}],
    "applications": [{applications.join(",")}], "offices": [{offices.join(",")}],
    "links": [{links.join(",")}]}
    """))
}

// The search gets too little effort to do this by annealing.
fn found_for(programme: Frozen<Programme>) -> Plan {
  given = NamedPlan { name: "First", plan: programme.first_plan() }
  find_better(programme, given, 3_000_000) else panic("there's a better plan")
}

test "each application gets a wave of its own, the dearest first, even if that leaves places empty" {
  found = found_for(chain(each(1000, 1400)))
  expect found.chunks(3).all(waves => waves == [2, 0, 1])
}

test "linked offices wait together for one that has a blackout" {
  found = found_for(chain(1000, `"2030-Q2"`))
  expect found.chunks(3).all(waves => waves == [3, 0, 2])
}
