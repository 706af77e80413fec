// It links the moves 0 and 1, and the moves 2 and 3.
fn gateway() -> Converter {
  links: List<Link> = [Link { first: 0, second: 1 }, Link { first: 2, second: 3 }]
  Converter { name: "Gateway", cost_per_quarter: 10, links }
}

test "offices that move together need no converter" {
  expect gateway().charge([1, 1, 3, 3], 4) == Charge { runs: [false, false, false, false], cost: 0 }
}

test "it runs from one office's move until the other's, whichever is first" {
  expected = Charge { runs: [false, true, true, false], cost: 20 }
  expect gateway().charge([1, 3, 0, 0], 4) == expected
  expect gateway().charge([3, 1, 0, 0], 4) == expected
}

test "a quarter that two links share is charged once" {
  expect gateway().charge([0, 2, 1, 3], 4) == Charge { runs: [true, true, true, false], cost: 30 }
}

test "it isn't charged between two gaps" {
  expect gateway().charge([0, 1, 2, 3], 4) == Charge { runs: [true, false, true, false], cost: 20 }
}

test "a converter with no links never runs" {
  expect Converter { ..gateway(), links: [] }.charge([0, 3], 4).cost == 0
}
