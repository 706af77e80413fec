// It has three users, and may end after the quarters 3, 7, 11 and so on.
fn yearly() -> Contract {
  Contract { name: "Mail", cost_per_quarter: 100, earliest_end: 3, term: 4, users: [0, 1, 2] }
}

test "a contract is paid for until its earliest end, however soon everyone leaves" {
  expect yearly().charge([0, 0, 0])
    == Charge { end: 3, cost: 400, missed_end: none, stragglers: [] }
}

test "leaving in the contract's last quarter is in time" {
  expect yearly().charge([0, 3, 1]).end == 3
}

test "one straggler renews it for a whole term" {
  expect yearly().charge([0, 4, 3]) == Charge { end: 7, cost: 800, missed_end: 3, stragglers: [1] }
}

test "the stragglers are all who miss the latest renewal, and nobody who only missed an earlier one" {
  charge = yearly().charge([9, 5, 8])
  expect charge.end == 11 and charge.missed_end == 7 and charge.stragglers == [0, 2]
}

test "a contract that was renewed before the first wave keeps its rhythm" {
  contract = Contract { ..yearly(), earliest_end: -7 }
  expect contract.charge([0, 1, 0])
    == Charge { end: 1, cost: 200, missed_end: none, stragglers: [] }
  expect contract.charge([0, 2, 0]).end == 5
}

test "a contract that nobody uses ends as soon as it may" {
  expect Contract { ..yearly(), users: [] }.charge([9]).end == 3
}

test "an earliest end that's far in the future is paid for in full" {
  expect Contract { ..yearly(), earliest_end: 30_000 }.charge([1, 2, 3]).cost == 3_000_100
}
