import ./bridge { Bridge }

const folded = Bridge { pleats: [9, 8, 7, 2, 3, 4, 4, 4, 5, 5, 6, 7] }

test "a turn is told in seat order, without the quoter" {
  game = Game(folded, 1, [:ada, :bram, :cleo], 0)
  quote = Quote { quoter: 2, price: 8 }
  expect ask_for_answer(game, quote) == "Bram quotes 8.0. (b)uy at 8.5, (s)ell at 7.5 or (p)ass?"
  expect answers(game, Turn { quote, answers: [:sell, :buy, :pass, :pass] })
    == "  Ada sells at 7.5. You buy at 8.5. Cleo passes."
}

test "a round shows what you stand to win or lose" {
  var game = Game(folded, 0, [:ada, :bram, :cleo], 0)
  expect your_stake(game) == []
  _ = game.quote(20)  // All three sell to you at 19.5.
  expect your_stake(game)
    == ["If the next coin breaks it, you end on -49.5. Each that it holds gains you 3."]
}

test "the first screen is the same whatever the hidden pleats are" (
  one: Bridge,
  other: Bridge,
  seat: Seat,
) {
  var refolded = other
  for at in 3 * seat..3 * seat + 3 { refolded.pleats[at] = one.pleats[at] }
  expect round(Game(one, seat, [:ada, :bram, :cleo], 0))
    == round(Game(refolded, seat, [:ada, :bram, :cleo], 0))
}
