import ./rules/crates { Crates }

test "the nearer a truck is to the ice's limit, the more often it cracks it" {
  legs = List.filled_by(200, k => Leg {
    stretch: k,
    from: 0,
    to: 1,
    leaves: 0,
    arrives: 5,
    load: Crates { fuel: 10 },
  })

  counts = [28_000, 19_000, 15_000].map(strength => {
    legs.count(leg => left_by(leg, Vec2.zero(), Vec2.zero(), strength) is not none)
  })

  expect counts[0] == 0 and 20 < counts[1] < counts[2] - 20
}
