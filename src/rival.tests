import ./belief { listener_at }

test "a rival buys below its estimate, sells above it, and passes when it would break even" {
  rival = Rival(:ada, 1, [5, 5, 5], your_seat: 0, bluff_seed: 0)
  offsets: List<Points> = [-0.6, -0.5, 0, 0.5, 0.6]
  answers = offsets.map(offset => {
    rival.answer(Quote { quoter: 0, price: rival.estimate() + offset }, limit: 1)
  })

  expect answers == [:buy(1), :pass, :pass, :pass, :sell(1)]
}

test "a rival takes 2 tickets for more than 1.0 each and 3 for more than 2.0, up to the limit" {
  rival = Rival(each(Persona.all), 1, [5, 5, 5], your_seat: 0, bluff_seed: 0)
  limit = each(1..=3)
  cases: List<(Points, Stake)> = [(0.3, 1), (1.0, 1), (1.1, 2), (2.0, 2), (2.1, 3), (5, 3)]
  for (gain, wanted) in cases {
    cheap = Quote { quoter: 0, price: rival.estimate() - 0.5 - gain }
    dear = Quote { quoter: 0, price: rival.estimate() + 0.5 + gain }
    expect rival.answer(cheap, limit) == :buy(min(wanted, limit))
    expect rival.answer(dear, limit) == :sell(min(wanted, limit))
  }
}

test "no talk gets a rival to accept a trade that it knows will lose" (
  persona: Persona,
  span: Span,
  talk: [Turn; 3],
  coins: Load,
  quote: Quote,
  limit: Stake,
) {
  var rival = Rival(persona, 2, span, your_seat: 0, bluff_seed: 0)
  for turn in talk {
    rival.hear_quote(turn.quote)
    rival.hear_answers(turn)
  }

  held = min(coins, span.sum())
  rival.see_bridge_hold(held)
  rival.hear_quote(quote)
  match rival.answer(quote, limit) {
    :buy(_) => expect quote.ask() < points(span.sum())
    :sell(_) => expect quote.bid() > points(held)
    :pass => {}
  }
}

// The quote is yours, so all of the answers are rivals', and count as they were given.
test "a rival takes in every quote, trade and coin, with its own degree of doubt" (
  persona: Persona,
  seat: Seat,
  turn: Turn,
  coins: Load,
) {
  var rival = Rival(persona, seat, [9, 9, 9], your_seat: turn.quote.quoter, bluff_seed: 0)
  var belief = Belief.new()
  rival.hear_quote(turn.quote)
  belief.hear_quote(turn.quote, persona.doubt)
  rival.hear_answers(turn)
  belief.hear_answers(turn, persona.doubt)
  rival.see_bridge_hold(coins)
  belief.see_bridge_hold(coins)
  expect rival.belief == belief
}

// What a rival would believe after the turn, for each number of your tickets from 1 up.
fn beliefs_by_number(rival: Rival, turn: Turn, your_seat: Seat) -> List<Belief> {
  choices: List<Answer> = match turn.answers[your_seat] {
    :buy(stake) => List.filled_by(stake, at => :buy(at + 1))
    :sell(stake) => List.filled_by(stake, at => :sell(at + 1))
    :pass => [:pass]
  }

  choices.map(choice => {
    var answers = turn.answers, belief = rival.belief
    answers[your_seat] = choice
    belief.hear_answers(Turn { quote: turn.quote, answers }, rival.persona.doubt)
    belief
  })
}

test "a rival takes your answer as the best number of tickets, and the largest of equals" (
  persona: Persona,
  span: Span,
  talk: [Turn; 3],
  coins: Load,
) {
  your_seat = each(0, 1, 3)
  var rival = Rival(persona, 2, span, your_seat, bluff_seed: 0)
  rival.see_bridge_hold(min(coins, span.sum()))
  for turn in talk {
    rival.hear_quote(turn.quote)
    beliefs = beliefs_by_number(rival, turn, your_seat)
    estimates = beliefs.map(belief => belief.estimate(listener_at(2, span)))
    best = if turn.answers[your_seat] is :buy(_) { estimates.max() } else { estimates.min() }
    at = estimates.find_last_where(estimate => estimate == best) else panic("one of them is best")
    rival.hear_answers(turn)
    expect rival.belief == beliefs[at]
  }
}

test "Ada and Cleo quote their estimates" (seat: Seat, span: Span, seed: u64) {
  rival = Rival(each(Persona.ada, Persona.cleo), seat, span, your_seat: 3 - seat, bluff_seed: seed)
  expect rival.quote() == Quote { quoter: seat, price: rival.estimate() }
}

test "Bram bluffs both ways" {
  var bluffs = List<Points>()
  for seed in 0..200 {
    rival = Rival(:bram, 0, [6, 6, 6], your_seat: 1, bluff_seed: u64(seed))
    bluffs.push(rival.quote().price - rival.estimate())
  }

  expect bluffs.min() == -1.5
  expect bluffs.max() == 1.5
}

test "Bram doesn't keep to one bluff, which you could learn to allow for" {
  var rival = Rival(:bram, 0, [9, 9, 9], your_seat: 1, bluff_seed: u64(each(0..20)))
  var bluffs = Set<Int>()
  for coins in 3..=12 {
    rival.see_bridge_hold(coins)
    bluffs.add((rival.quote().price - rival.estimate()).units)
  }

  expect bluffs.size >= 5
}

test "Cleo only trades for a gain of more than 0.2" {
  rival = Rival(:cleo, 1, [5, 5, 5], your_seat: 0, bluff_seed: 0)
  offsets: List<Points> = [-0.8, -0.7, 0.7, 0.8]
  answers = offsets.map(offset => {
    rival.answer(Quote { quoter: 0, price: rival.estimate() + offset }, limit: 1)
  })

  expect answers == [:buy(1), :pass, :pass, :sell(1)]
}

test "Ada is swayed most by a low quote and the sales that follow, and Cleo least" {
  turn = Turn {
    quote: Quote { quoter: 0, price: each(5, 7, 9) },
    answers: [:pass, :sell(1), :sell(1), :pass],
  }

  estimates = [Persona.ada, Persona.bram, Persona.cleo].map(persona => {
    var rival = Rival(persona, 3, [9, 9, 9], your_seat: 1, bluff_seed: 0)
    rival.hear_quote(turn.quote)
    rival.hear_answers(turn)
    rival.estimate()
  })

  expect estimates[0]
    < estimates[1]
    < estimates[2]
    < Belief.new().estimate(listener_at(3, [9, 9, 9]))
}
