test "a rival buys below its estimate, sells above it, and passes when it would break even" {
  rival = Rival(:ada, 1, [5, 5, 5], 0)
  offsets: List<Points> = [-0.6, -0.5, 0, 0.5, 0.6]
  answers = offsets.map(offset => {
    rival.answer(Quote { quoter: 0, price: rival.estimate() + offset }, limit: 1)
  })

  expect answers == [:buy(1), :pass, :pass, :pass, :sell(1)]
}

test "a rival takes 2 tickets for more than 1.0 each and 3 for more than 2.0, up to the limit" {
  rival = Rival(each(Persona.all), 1, [5, 5, 5], 0)
  limit = each(1..=3)
  cases: List<(Points, Stake)> = [(0.3, 1), (1.0, 1), (1.1, 2), (2.0, 2), (2.1, 3), (5, 3)]
  for (gain, wanted) in cases {
    cheap = Quote { quoter: 0, price: rival.estimate() - 0.5 - gain }
    dear = Quote { quoter: 0, price: rival.estimate() + 0.5 + gain }
    expect rival.answer(cheap, limit) == :buy(min(wanted, limit))
    expect rival.answer(dear, limit) == :sell(min(wanted, limit))
  }
}

test "no talk gets a rival to accept a trade that it knows will lose" (
  persona: Persona,
  span: Span,
  talk: [Turn; 3],
  coins: Load,
  quote: Quote,
  limit: Stake,
) {
  var rival = Rival(persona, 2, span, 0)
  for turn in talk {
    rival.hear_quote(turn.quote)
    rival.hear_answers(turn)
  }

  held = min(coins, span.sum())
  rival.see_bridge_hold(held)
  rival.hear_quote(quote)
  match rival.answer(quote, limit) {
    :buy(_) => expect quote.ask() < points(span.sum())
    :sell(_) => expect quote.bid() > points(held)
    :pass => {}
  }
}

test "a rival takes in every quote, trade and coin, with its own degree of doubt" (
  persona: Persona,
  seat: Seat,
  turn: Turn,
  coins: Load,
) {
  var rival = Rival(persona, seat, [9, 9, 9], 0), belief = Belief.new()
  rival.hear_quote(turn.quote)
  belief.hear_quote(turn.quote, persona.doubt)
  rival.hear_answers(turn)
  belief.hear_answers(turn, persona.doubt)
  rival.see_bridge_hold(coins)
  belief.see_bridge_hold(coins)
  expect rival.belief == belief
}

test "Ada and Cleo quote their estimates" (seat: Seat, span: Span, seed: u64) {
  rival = Rival(each(Persona.ada, Persona.cleo), seat, span, seed)
  expect rival.quote() == Quote { quoter: seat, price: rival.estimate() }
}

test "Bram bluffs both ways" {
  var bluffs = List<Points>()
  for seed in 0..200 {
    rival = Rival(:bram, 0, [6, 6, 6], u64(seed))
    bluffs.push(rival.quote().price - rival.estimate())
  }

  expect bluffs.min() == -1.5
  expect bluffs.max() == 1.5
}

test "Bram doesn't keep to one bluff, which you could learn to allow for" {
  var rival = Rival(:bram, 0, [9, 9, 9], u64(each(0..20))), bluffs = Set<Int>()
  for coins in 3..=12 {
    rival.see_bridge_hold(coins)
    bluffs.add((rival.quote().price - rival.estimate()).units)
  }

  expect bluffs.size >= 5
}

test "Cleo only trades for a gain of more than 0.2" {
  rival = Rival(:cleo, 1, [5, 5, 5], 0)
  offsets: List<Points> = [-0.8, -0.7, 0.7, 0.8]
  answers = offsets.map(offset => {
    rival.answer(Quote { quoter: 0, price: rival.estimate() + offset }, limit: 1)
  })

  expect answers == [:buy(1), :pass, :pass, :sell(1)]
}

test "Ada is swayed most by a low quote and the sales that follow, and Cleo least" {
  turn = Turn {
    quote: Quote { quoter: 0, price: each(5, 7, 9) },
    answers: [:pass, :sell(1), :sell(1), :pass],
  }

  estimates = [Persona.ada, Persona.bram, Persona.cleo].map(persona => {
    var rival = Rival(persona, 3, [9, 9, 9], 0)
    rival.hear_quote(turn.quote)
    rival.hear_answers(turn)
    rival.estimate()
  })

  expect estimates[0] < estimates[1] < estimates[2] < Belief.new().estimate(3, [9, 9, 9])
}
