fn term(species: Size, amount: Str) -> Term {
  Term { species, amount: Fraction.parse(amount) else panic("{amount} isn't a number") }
}

test "a species that's written twice is added up, and keeps its first place" {
  side = add_up([term(7, "0.1"), term(2, "1/3"), term(7, "0.2")])
  expect side.map((species, amount) => "{species}: {amount}") == ["7: 0.3", "2: 1/3"]
  expect amount_in(side, 0).is_zero()
}

expect add_up([]).is_empty()
