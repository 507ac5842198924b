import ./belief { Belief, listener_at }
import ./dealer { deal }

// What the player does on a turn: the price if it's their quote, and otherwise the answer.
pub data Move { price: Price, answer: Answer }

fn Move.answer_within(self, limit: Stake) -> Answer {
  match @answer {
    :buy(stake) => :buy(min(stake, limit))
    :sell(stake) => :sell(min(stake, limit))
    :pass => :pass
  }
}

// Plays to the collapse, making the moves over and over. Returns each round's turns.
pub fn play(take game: Game, moves: [Move; 5]) -> (List<List<Turn>>, Collapse) {
  var rounds = List<List<Turn>>(), turns = List<Turn>()
  loop {
    move = moves[(4 * rounds.size + turns.size) % 5]
    match game.stage {
      :your_quote => turns.push(game.quote(move.price))
      :your_answer(_) => turns.push(game.answer(move.answer_within(game.limit)))
      :round_over => {
        rounds.push(replace(edit turns, []))
        if game.add_coin() is some(collapse) { return (rounds, collapse) }
      }
    }
  }
}

// These let the dealer's tests at what a game keeps private.
pub fn bridge_of(game: Game) -> Bridge { game.bridge }
pub fn rivals_of(game: Game) -> List<Rival> { game.rivals.filter_map(at_seat => at_seat) }
pub fn with_limit(game: Game, limit: Stake) -> Game { Game { ..game, limit } }

const seating: [Persona; 3] = [:cleo, :ada, :bram]

type Third = Int where 0 <= it < 3

test "everyone quotes once for each coin, and the trades settle at the breaking load" (
  folded: Bridge,
  your_seat: Seat,
  limit: Stake,
  moves: [Move; 5],
) {
  (rounds, collapse) = play(Game(folded, your_seat, seating, 1, limit), moves)
  expect collapse.bridge == folded
  expect collapse.held == folded.breaking_load()
  expect rounds.size == collapse.held - 2

  var ledger = Ledger.new()
  for turns in rounds {
    expect turns.map(turn => turn.quote.quoter) == [0, 1, 2, 3]
    for turn in turns { ledger.record(turn) }
  }

  expect collapse.profits == ledger.profits(collapse.held)
}

test "an ante changes no quote or trade, and adds the pot on round 1's prices to the profits" (
  seed: Int,
  limit: Stake,
  ante: Ante,
  moves: [Move; 5],
) {
  (plain_rounds, plain) = play(deal(seed, limit), moves)
  (rounds, collapse) = play(deal(seed, limit, ante), moves)
  expect rounds == plain_rounds and collapse.diary == plain.diary and plain.pot is none

  paid = pot.settle(ante, rounds[0].map(turn => turn.quote.price), collapse.held)
  expect collapse.pot == paid
  expect collapse.profits == List.filled_by(4, seat => plain.profits[seat] + paid.gains[seat])
}

test "the antes go back just when you leave before the fourth quote is answered" {
  turns = each(0..=4)
  var game = Game(Bridge { pleats: [each(1, 2); 12] }, each(0..4), seating, 1, ante: 5)
  for _ in 0..turns {
    _ = if game.stage is :your_quote { game.quote(6) } else { game.answer(:pass) }
  }

  loop {
    collapse = game.add_coin() else continue
    paid = collapse.pot else panic("there was an ante")
    expect paid.is_taker.has(true) == (turns == 4)
    expect turns == 4 or collapse.profits == game.ledger.profits(collapse.held)
    return
  }
}

test "the quotes of round 2 don't make up for a round 1 that was cut short" {
  var game = Game(Bridge { pleats: [2; 12] }, 0, seating, 1, ante: 5)
  _ = game.quote(6)
  expect game.add_coin() is none
  (_, collapse) = play(game, [Move { price: 6, answer: :pass }; 5])
  expect collapse.diary.size > 4 and collapse.pot?.is_taker == [false; 4]
}

// The rival is made here, since a copy of the game's would know whatever the game had let slip.
test "a rival in another room, with only its pleats and the public record, acts the same" (
  folded: Bridge,
  your_seat: Seat,
  personas: [Persona; 3],
  bluff_seed: u64,
  limit: Stake,
  which: Third,
  moves: [Move; 5],
) {
  seat = [0, 1, 2, 3].filter(other => other != your_seat)[which]
  var rng = random.new(bluff_seed)
  seeds = [rng.next(), rng.next(), rng.next()]
  var rival = Rival(personas[which], seat, folded.span(seat), your_seat, seeds[which])
  (rounds, collapse) = play(Game(folded, your_seat, personas, bluff_seed, limit), moves)
  for round, turns in rounds {
    rival.see_bridge_hold(3 + round)
    for turn in turns {
      if turn.quote.quoter == seat {
        expect turn.quote == rival.quote()
        expect collapse.diary[4 * round + seat]
          == Entry { coins: 3 + round, quote: turn.quote, estimate: rival.estimate() }
      }

      rival.hear_quote(turn.quote)
      if turn.quote.quoter != seat { expect turn.answers[seat] == rival.answer(turn.quote, limit) }
      rival.hear_answers(turn)
    }
  }
}

test "a rival that has just been dealt goes by its own pleats alone" (seed: Int) {
  game = deal(seed)
  for seat, at_seat in game.rivals {
    rival = at_seat else continue
    expect rival.estimate() == Belief.new().estimate(listener_at(seat, game.bridge.span(seat)))
  }
}

test "your pleats make no difference to the rivals until the bridge falls" (
  folded: Bridge,
  your_seat: Seat,
  other_span: Span,
  limit: Stake,
  moves: [Move; 5],
) {
  var refolded = folded
  for i, strength in other_span { refolded.pleats[3 * your_seat + i] = strength }
  (first, _) = play(Game(folded, your_seat, seating, 1, limit), moves)
  (second, _) = play(Game(refolded, your_seat, seating, 1, limit), moves)
  both_stood = min(first.size, second.size)
  expect first[..both_stood] == second[..both_stood]
}

fn estimates(game: Game) -> List<Price> { game.rivals.filter_map(at_seat => at_seat?.estimate()) }

// The two games hear the same quote, so only the trade can part them.
test "every rival thinks more of a ticket after you buy one than after you sell one" {
  var bought = Game(Bridge { pleats: [each(4, 6, 9); 12] }, each(1..4), seating, 1)
  var sold = copy bought
  _ = bought.answer(:buy(1))
  _ = sold.answer(:sell(1))
  for at, estimate in estimates(bought) { expect estimate > estimates(sold)[at] }
}

fn estimates_after(take game: Game, answer: Answer) -> List<Price> {
  _ = game.answer(answer)
  estimates(game)
}

test "three tickets move every rival further than one" {
  game = Game(Bridge { pleats: [each(4, 6, 9); 12] }, each(1..4), seating, 1, limit: 3)
  rising: List<Answer> = [:sell(3), :sell(1), :buy(1), :buy(3)]
  moved = rising.map(answer => estimates_after(game, answer))
  for at in 0..3 {
    expect moved[0][at] < moved[1][at] < moved[2][at] < moved[3][at]
  }
}

test "every rival thinks more of a ticket as the bridge survives, with no trading at all" {
  var game = Game(Bridge { pleats: [9; 12] }, each(0..4), seating, 1)
  for _ in 0..4 {
    earlier = estimates(game)
    for _ in 0..6 { expect game.add_coin() is none }
    for at, estimate in estimates(game) {
      expect estimate > earlier[at] and estimate >= market.points(game.coins)
    }
  }
}

test "a round of trading brings every rival nearer to the truth than its pleats alone" {
  set_time_limit(120s)
  var errors = [0; 3], errors_alone = [0; 3]
  for seed in 0..200 {
    var game = deal(seed)
    truth = market.points(game.bridge.breaking_load())
    for _ in 0..4 {
      _ = if game.stage is :your_quote {
        game.quote(Belief.new().estimate(listener_at(game.your_seat, game.your_span())))
      } else {
        game.answer(:pass)
      }
    }

    for at_seat in game.rivals {
      rival = at_seat else continue
      errors[Int(rival.persona)] += (rival.estimate() - truth).units.pow(2)
      errors_alone[Int(rival.persona)] += (Belief.new().estimate(rival.listener) - truth).units.pow(
        2
      )
    }
  }

  // Even Cleo loses a tenth of her squared error.
  for i in 0..3 { expect 10 * errors[i] < 9 * errors_alone[i] }
}

test "the strongest bridge lasts 25 rounds, and the weakest lasts one" {
  moves = [Move { price: each(3, 27), answer: each(Answer.buy(1), Answer.sell(1), Answer.pass) }; 5]
  expect play(Game(Bridge { pleats: [9; 12] }, 0, seating, 1), moves).0.size == 25
  expect play(Game(Bridge { pleats: [1; 12] }, 0, seating, 1), moves).0.size == 1
}
