import ./bridge { Bridge }
import ./market { Answer, Stake }
import ./score { score_of }

const folded = Bridge { pleats: [9, 8, 7, 2, 3, 4, 4, 4, 5, 5, 6, 7] }

// Ada, Bram and Cleo sit in that order, in the seats that you leave.
fn game_on(dealt: Bridge, your_seat: Seat, limit: Stake = 1) -> Game {
  Game(dealt, your_seat, [:ada, :bram, :cleo], bluff_seed: 0, limit: limit)
}

test "a turn is told in seat order, without the quoter" {
  game = game_on(folded, 1)
  quote = Quote { quoter: 2, price: 8 }
  expect ask_for_answer(game, quote) == "Bram quotes 8.0. (b)uy at 8.5, (s)ell at 7.5 or (p)ass?"
  expect answers(game, Turn { quote, answers: [:sell(1), :buy(1), :pass, :pass] })
    == "  Ada sells at 7.5. You buy at 8.5. Cleo passes."
}

test "a trade of several tickets shows their number" {
  game = game_on(folded, 1)
  quote = Quote { quoter: 3, price: 5.1 }
  expect answers(game, Turn { quote, answers: [:sell(1), :sell(3), :buy(2), :pass] })
    == "  Ada sells at 4.6. You sell 3 at 4.6. Bram buys 2 at 5.6."
}

test "a round shows what you stand to win or lose" {
  var game = game_on(folded, 0)
  expect your_stake(game) == []
  _ = game.quote(20)  // All three sell to you at 19.5.
  expect your_stake(game)
    == ["If the next coin breaks it, you end on -49.5. Each it holds gains you 3."]
}

test "a huge stake still fits on one line" {
  var game = game_on(Bridge { pleats: [9; 12] }, 0)
  while game.ledger.accounts[0].tickets > -130 {
    match game.stage {
      :your_quote => _ = game.quote(3)
      :your_answer(_) => _ = game.answer(:sell(1))
      :round_over => expect game.add_coin() is none
    }
  }

  expect your_stake(game)[0].size <= 80
}

// Makes the same move on every turn, which runs up the largest accounts, and returns the screens.
fn screens_of(take game: Game, price: Price, answer: Answer) -> List<Text> {
  var lines = round(game, Score(1))
  loop {
    match game.stage {
      :your_quote => {
        turn = game.quote(price)
        lines += [ask_for_quote(), answers(game, turn)]
      }
      :your_answer(quote) => {
        turn = game.answer(answer)
        lines += [ask_for_answer(game, quote), answers(game, turn)]
      }
      :round_over => {
        if game.add_coin() is some(fall) { return lines + collapse(game, fall) }
        lines += [coin_held(game)] + round(game, Score(1))
      }
    }
  }
}

test "every line of the longest game fits in 80 columns, however you play" {
  limit = each(1, 3)
  game = game_on(Bridge { pleats: [9; 12] }, each(0, 3), limit)
  for line in screens_of(
    game,
    each(3, 15, 27),
    each(Answer.buy(limit), Answer.sell(limit), Answer.pass),
  ) {
    expect line.size <= 80
  }
}

test "the first screen is the same whatever the hidden pleats are" (
  one: Bridge,
  other: Bridge,
  seat: Seat,
) {
  var refolded = other
  for at in 3 * seat..3 * seat + 3 { refolded.pleats[at] = one.pleats[at] }
  expect round(game_on(one, seat), Score(1)) == round(game_on(refolded, seat), Score(1))
}

test "the diary shows up a bluff, and leaves gaps where nobody got to quote" {
  diary = [
    Entry { coins: 3, quote: Quote { quoter: 0, price: 8 }, estimate: 8 },
    Entry { coins: 3, quote: Quote { quoter: 1, price: 7.5 }, estimate: none },
    Entry { coins: 3, quote: Quote { quoter: 2, price: 11.2 }, estimate: 10.1 },
  ]

  expect quote_rows(diary) == ["round 1   |    8.0    |    7.5    |11.2 (10.1)|           |"]
}

test "the biggest profit wins" {
  seating: [Bettor; 4] = [:ada, none, :bram, :cleo]
  expect verdict(seating, [1, 2.5, -3.5, 0]) == "You win with +2.5!"
  expect verdict(seating, [1, -2.5, -3.5, 5]) == "Cleo wins with +5.0. You end on -2.5."
  expect verdict(seating, [2, 2, -4, 0]) == "Ada and You tie with +2.0!"
  expect verdict(seating, [0, 0, 0, 0]) == "Everyone breaks even."
}

// Played games seldom tie, so this tries every set of takers. With none, the antes go back.
test "the odd tenths are explained just when the shares differ, and go where it says" {
  seating: [Bettor; 4] = [:ada, none, :bram, :cleo]
  game = game_on(folded, 1)
  for ante in 1..=9 {
    for near in 0..16 {
      takers = [0, 1, 2, 3].filter(seat => (near & (1 << seat)) != 0)
      openings: List<Price> = List.filled_by(4, seat => if takers.has(seat) { 9 } else { 10 })
      paid = pot.settle(ante, openings[..if takers.is_empty() { 3 } else { 4 }], 9)
      fall = Collapse {
        bridge: folded,
        held: 9,
        seating,
        pot: paid,
        profits: copy paid.gains[..],
        diary: [],
      }

      lines = collapse(game, fall)
      shares = takers.map(seat => paid.gains[seat])
      expect shares.reversed().is_sorted()

      explanation = "It doesn't split evenly, so the odd tenths go to the leftmost of them."
      expect lines.find(explanation)
        == if shares.min() == shares.max() { none } else { lines.size - 2 }
    }
  }
}

test "the biggest total wins a match, and ties are named in the order of the standings" {
  expect match_over(score_of([2, -4, 0, 2])) == "Match over. You and Cleo tie with +2.0!"
  expect match_over(score_of([0, 2, 2, -4]))
    == "Match over. Ada and Bram tie with +2.0. You end on -4.0."
  expect match_over(score_of([0, 0, 0, 0])) == "Match over. Everyone breaks even."
}

// Nobody can lose 25 points on each of 18 tickets a round, for 25 rounds on 12 bridges.
test "the largest totals fit their columns" {
  score = score_of([45_000, 45_000, 45_000, -135_000])
  expect match_over(score).size <= 80
  expect standings(score)[4..6] == ["  1. Cleo  +45000.0", "  4. You  -135000.0"]
  expect round(game_on(folded, 1), score)
    .has("match     | +45000.0  | -135000.0 | +45000.0  | +45000.0  |")
}
