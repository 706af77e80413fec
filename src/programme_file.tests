import ./assessment
import ./board { NamedPlan }
import ./tests/helpers/programmes { with_blackouts, with_next_wave }
import ./tests/helpers/searches { find_better }

// Returns what's said about the sample once this text in it is replaced.
fn mistake_after(text: Str, replacement: Str) -> Text {
  original = sample.utf8_lossy()
  expect original.contains(text)
  _ = read(original.replace(text, replacement)) catch mistake { return mistake.message }
  "no mistake"
}

test "the sample is read, and its names are linked" {
  programme = read(sample)
  expect programme.wave_name(0) == "2027-Q3" and programme.wave_count() == 12
  expect programme.moves.size == 21 and programme.office_name(4) == "Revenue"
  expect programme.application_of(4).name == "Case files" and programme.moves[4].people == 260
  expect programme.contracts[2].earliest_end == 6
  expect programme.contracts[2].users == [4, 7, 10, 13, 20]
  expect programme.converters[2].links[1] == Link { first: 7, second: 20 }
}

test "a name has to be listed, and only once" {
  expect mistake_after(`"contract": "PostRoom mail"`, `"contract": "Post"`)
    == `there's no contract named "Post"`
  expect mistake_after(`"converter": "Mail gateway"`, `"converter": "Gate"`)
    == `there's no converter named "Gate"`
  expect mistake_after(`"Mail": 180`, `"Post": 180`) == `there's no application named "Post"`
  expect mistake_after(`["Courts", "Police"]`, `["Courts", "Army"]`)
    == `there's no office named "Army"`
  expect mistake_after(`"name": "Police"`, `"name": "Courts"`)
    == `the office "Courts" is listed twice`
  expect mistake_after(`"Documents": 180`, `"Mail": 180`).contains("offices[0].people")
}

test "a link that couldn't be bridged is refused" {
  expect mistake_after(`["Courts", "Police"]`, `["Courts", "Courts"]`)
    == `"Courts" is linked to itself`
  expect mistake_after(`["Courts", "Archives"]`, `["Courts", "Treasury"]`)
    == `"Courts" and "Treasury" are linked by "Case files", but they don't both use it`
  expect mistake_after(`, "converter": "Mail gateway"`, "")
    == `"Treasury" and "Revenue" are linked by "Mail", but it has no converter`
}

test "a bad value or a misspelled field is refused" {
  expect mistake_after("2028-Q2", "2028-06") == `"2028-06" isn't a quarter such as 2027-Q3`
  expect mistake_after("90000", "-1").contains("contracts[0].cost_per_quarter")
  expect mistake_after(`"term_quarters": 2`, `"term_quarters": 0`).contains("term_quarters")
  expect mistake_after(`"name": "Police"`, `"name": " "`).contains("can't be blank")
  expect mistake_after(`"links"`, `"lnks"`).contains("lnks")
  expect mistake_after("400, 500, 600, 600, 450, 600, 600, 600, 450, 600, 600, 600", "")
    .contains("at least one wave")
}

test "a blackout may be any quarter, but nothing else" {
  programme = read(with_blackouts(sample, "Revenue", ["0000-Q1", "2027-Q4", "2027-Q4", "9999-Q4"]))
  expect programme.first_plan() == read(sample).first_plan()
  expect assessment.assess(programme, programme.first_plan()).clashes == [2]
  expect read(with_blackouts(sample, "Revenue", ["2027-Q4", "spring"])) fails Mistake {
    message: `the blackouts of "Revenue": "spring" isn't a quarter such as 2027-Q3`,
  }
}

test "the next wave may be any quarter, but nothing else" {
  (when, first_open) = each(("0000-Q1", 0), ("2027-Q3", 0), ("2028-Q3", 4), ("2031-Q1", 14))
  expect read(with_next_wave(sample, when)).first_open_wave() == first_open
  expect read(with_next_wave(sample, "2028-Q5")) fails Mistake {
    message: `next_wave: "2028-Q5" isn't a quarter such as 2027-Q3`,
  }
}

test "costs that could overflow a total are refused" {
  expect mistake_after(each("90000", "18000"), "900000000000000000")
    == "the costs are too large to add up"
  expect mistake_after(each("90000", "18000"), "90000000000000000") == "no mistake"
}

// Two linked offices, whose contract and converter each cost this much in a quarter.
fn priced(cost: Int, wave_count: Size, earliest_end: Quarter, term: Term) -> Programme? {
  places = List.filled(wave_count, "1").join(",")
  contents = """
    \{"first_wave": "2030-Q1", "trainer_places": [{places}],
    "contracts": [\{"name": "Old", "cost_per_quarter": {cost}, "term_quarters": {term},
      "earliest_end": "{quarter.name(earliest_end)}"}],
    "converters": [\{"name": "Gate", "cost_per_quarter": {cost}}],
    "applications": [\{"name": "Mail", "contract": "Old", "converter": "Gate"}],
    "offices": [\{"name": "A", "people": \{"Mail": 1}}, \{"name": "B", "people": \{"Mail": 1}}],
    "links": [\{"offices": ["A", "B"], "applications": ["Mail"]}]}
    """
  read(contents) catch _ { none }
}

test "the dearest plan of the dearest programme that's accepted can be added up, and so can a search's" {
  wave_count = each(1, 2, 40)
  earliest_end = each(0, 2030 * 4, 2030 * 4 + 38, quarter.latest)
  term = Term(each(1, 7, 65_535))

  var accepted = 0, refused = Int.max_value()
  while refused - accepted > 1 {
    cost = accepted + (refused - accepted) / 2
    if priced(cost, wave_count, earliest_end, term) is none {
      refused = cost
    } else {
      accepted = cost
    }
  }

  programme = priced(accepted, wave_count, earliest_end, term) else panic("it was accepted")
  assessed = assessment.assess(programme, [0, wave_count - 1])
  expect accepted > 1_000_000_000_000
  expect assessed.total == accepted * (assessed.contracts[0].end + wave_count)

  crowded = NamedPlan { name: "Crowded", plan: [wave_count - 1, wave_count - 1] }
  found = find_better(Frozen.of(programme), crowded, 1_000_000)
  expect (found is not none) == (wave_count > 1)
}

test "there has to be something to plan" {
  empty =
    `{"first_wave":"2027-Q1","trainer_places":[1],"contracts":[],"applications":[],"offices":[]}`
  expect read(empty) fails Mistake { message: "no office has an application to move" }
}

test "a damaged file is refused, or else can be assessed" (position: u16, byte: u8) {
  var contents = copy sample
  contents[Int(position) % contents.size] = byte
  programme = read(contents) catch _ { return }
  expect assessment.assess(programme, programme.first_plan()).booked.size == programme.wave_count()
}

test "every wave has to be a quarter that a saved plan can name" {
  expect mistake_after("2027-Q3", "9997-Q1") == "no mistake"
  expect mistake_after("2027-Q3", "9997-Q2").contains("past the year 9999")
}
