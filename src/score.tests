test money {
  0          => "0.00"
  5          => "0.05"
  -50        => "-0.50"
  -100       => "-1.00"
  123_456_78 => "123456.78"
}

test "money is written as a price is" (price: dispatch.Price) {
  expect money(price.units) == price.text()
}

test "equal gains share a rank, with the lower unit number first" {
  gains: [(UnitNumber, Cents)] = [(9, 0), (1, -1), (4, 0), (7, 1), (2, -1), (3, -2)]
  teams = gains.map(((unit, gain)) => Team { unit, total: Account { benchmark: -gain } })
  expect ranked(teams).map(((rank, team)) => "{rank}:{team.unit}").join(" ")
    == "1:7 2:4 2:9 4:1 4:2 6:3"
}
