import ./contracts { Contract }
import ./converters { Converter, Link }
import ./programme { Application, Office, Places }

// Three offices move their mail in three waves. The first two exchange it.
fn three_offices(take places: Places = [50, 50, 0]) -> Programme {
  var programme = Programme(
    2027 * 4,
    places,
    ["Courts", "Parks", "Roads"].map(name => Office { name, short_name: none }),
    [Application { name: "Mail", contract: 0, converter: 0 }],
    [Contract { name: "Old mail", cost_per_quarter: 100, earliest_end: 0, term: 4, users: [] }],
    [Converter { name: "Gateway", cost_per_quarter: 7, links: [] }],
  )
  programme.add_move(Move { office: 0, application: 0, people: 30 })
  programme.add_move(Move { office: 1, application: 0, people: 21 })
  programme.add_move(Move { office: 2, application: 0, people: 20 })
  expect programme.add_link(Link { first: 0, second: 1 })
  programme
}

test "the total is the contracts and the converters" {
  assessment = assess(three_offices(), [0, 1, 0])
  expect assessment.contract_cost == 500 and assessment.converter_cost == 7
  expect assessment.total == 507
  expect assessment.is_straggler(three_offices(), 1)
  expect not assessment.is_straggler(three_offices(), 0)
}

test "a wave that's just full isn't overfilled, but one more person is too many" {
  expect assess(three_offices(), [0, 1, 0]).booked == [50, 21, 0]
  expect assess(three_offices(), [0, 1, 0]).overfilled.is_empty()
  expect assess(three_offices(), [0, 0, 1]).overfilled == [0]
}

test "anyone overfills a wave that has no trainers" {
  expect assess(three_offices(), [1, 1, 2]).overfilled == [1, 2]
}

test "the first plan fills the waves in order" { expect three_offices().first_plan() == [0, 1, 0] }

test "the first plan puts what fits nowhere in the last wave" {
  expect three_offices([25, 25, 25]).first_plan() == [2, 0, 1]
}
