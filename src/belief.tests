import ./bridge { Bridge }

// An estimate only asks for a listener's seat and pleats.
pub fn listener_at(seat: Seat, span: Span) -> Listener {
  Listener { seat, span, doubt: 1, your_seat: seat }
}

type ThreeSpans = [Span; 3]

// Makes a belief in which each seat has one of three spans, with chances of 1/2, 1/3 and 1/6.
// No real belief rules a span out, but this one is small enough to count exactly.
fn narrow_belief(candidates: [ThreeSpans; 4], coins: Load) -> Belief {
  var chances = [[0.0; span_count]; 4]
  for seat, spans in candidates {
    for rank, span in spans {
      at = all_spans.find(span) else panic("every span is listed")
      chances[seat][at] += F64(3 - rank) / 6.0
    }
  }

  Belief { coins, chances }
}

// Builds every bridge that the candidates allow, and averages the loads of those still standing.
fn average_load(candidates: [ThreeSpans; 4], coins: Load) -> F64? {
  var total = 0, weights = 0
  for choice in 0..81 {
    var bridge = Bridge { pleats: [1; 12] }, weight = 1
    for seat in 0..4 {
      rank = choice / 3.pow(seat) % 3
      weight *= 3 - rank
      for i in 0..3 { bridge.pleats[3 * seat + i] = candidates[seat][rank][i] }
    }

    if bridge.breaking_load() >= coins {
      total += weight * bridge.breaking_load()
      weights += weight
    }
  }

  if weights == 0 { none } else { F64(total) / F64(weights) }
}

test "an estimate is the average load of the bridges that are still possible" (
  others: [ThreeSpans; 4],
  seat: Seat,
  span: Span,
) {
  var candidates = others
  candidates[seat] = [span; 3]
  for coins in min_load..=max_load {
    estimate = narrow_belief(others, coins).outlook(seat).expected_load(span)
    average = average_load(candidates, coins) else {
      expect estimate is none
      return
    }

    expect estimate is some(load) and (load - average).abs() < 1e-9
  }
}

test "an estimate is rounded to the nearest tenth" (turn: Turn, seat: Seat, span: Span) {
  var belief = Belief.new()
  belief.hear_answers(turn, 1)
  load = belief.outlook(seat).expected_load(span) else panic("every span holds three coins")
  expect (F64(belief.estimate(listener_at(seat, span)).units) - 10.0 * load).abs() <= 0.5
}

test "weak pleats lower an estimate, and cap it" {
  belief = Belief.new()
  expect belief.estimate(listener_at(1, [1, 1, 1])) == 3
  expect belief.estimate(listener_at(1, [2, 2, 2])) <= 6
  expect belief.estimate(listener_at(1, [2, 2, 2])) < belief.estimate(listener_at(1, [5, 5, 5]))
  expect belief.estimate(listener_at(1, [5, 5, 5])) < belief.estimate(listener_at(1, [9, 9, 9]))
}

test "each coin that the bridge survives raises an estimate" {
  var belief = Belief.new()
  for coins in 4..=27 {
    before = belief.estimate(listener_at(2, [9, 9, 9]))
    belief.see_bridge_hold(coins)
    expect belief.estimate(listener_at(2, [9, 9, 9])) >= max(before, market.points(coins))
  }
}

// What seat 3, whose pleats are strong, thinks after hearing a quote from seat 0.
fn after_quote(price: Price, doubt: Doubt = 1) -> Price {
  var belief = Belief.new()
  belief.hear_quote(Quote { quoter: 0, price }, doubt)
  belief.estimate(listener_at(3, [9, 9, 9]))
}

test "a quote pulls the others' estimates toward it, and less so if they doubt it" {
  unmoved = Belief.new().estimate(listener_at(3, [9, 9, 9]))
  expect after_quote(5) < after_quote(5, doubt: 4) < unmoved < after_quote(11)
}

test "an absurd quote is ignored" {
  expect (after_quote(27) - Belief.new().estimate(listener_at(3, [9, 9, 9]))).abs() <= 0.2
}

test "nobody learns from their own quote" (price: Price, seat: Seat, span: Span) {
  var belief = Belief.new()
  belief.hear_quote(Quote { quoter: seat, price }, 1)
  expect belief.estimate(listener_at(seat, span)) == Belief.new().estimate(listener_at(seat, span))
}

fn after_answer(answer: Answer) -> Price {
  var belief = Belief.new()
  quote = Quote { quoter: 0, price: 8 }
  belief.hear_answers(Turn { quote, answers: [:pass, answer, :pass, :pass] }, 1)
  belief.estimate(listener_at(3, [9, 9, 9]))
}

test "a sale lowers the others' estimates, and a purchase raises them" {
  expect after_answer(:sell(1)) < after_answer(:pass) < after_answer(:buy(1))
}

// This looks before rounding, since a trade at a far-off price is very faint news.
test "each further ticket is stronger news, at any price and for each rival's doubt" {
  doubt = Points.units(each(10, 25, 50))
  rising: List<Answer> = [:sell(3), :sell(2), :sell(1), :buy(1), :buy(2), :buy(3)]
  for price in min_load..=max_load {
    quote = Quote { quoter: 0, price: market.points(price) }
    loads = rising.map(answer => {
      var belief = Belief.new()
      belief.hear_answers(Turn { quote, answers: [:pass, answer, :pass, :pass] }, doubt)
      belief.outlook(3).expected_load([9, 9, 9]) else panic("every span holds three coins")
    })

    for at in 1..loads.size { expect loads[at - 1] < loads[at] }
  }
}

// Bayes' rule, for a seat whose spans were all equally likely. `fit` says how likely its act was
// from someone with that estimate.
fn expect_updated(was: Belief, now: Belief, seat: Seat, fit: fn(F64) -> F64) {
  outlook = was.outlook(seat)
  fits = all_spans.map(span => outlook.expected_load(span).map(worth => fit(worth)) else 0.0)
  total = fits.sum()
  for at, chance in now.chances[seat] { expect (chance - fits[at] / total).abs() < 2e-9 }
}

// This is the chance that a bettor takes a trade on which they expect to gain so many points.
fn keenness(gain: F64, doubt: F64) -> F64 { (1.0 + gain / gain.hypot(doubt)) / 2.0 }

test "every quote and every answer is weighed by Bayes' rule" (turn: Turn, coins: Load) {
  var was = Belief.new()
  was.see_bridge_hold(coins)
  var quoted = copy was, answered = copy was
  quoted.hear_quote(turn.quote, 2.5)
  answered.hear_answers(turn, 2.5)

  price = F64(turn.quote.price.units) / 10.0
  for seat, answer in turn.answers {
    if seat == turn.quote.quoter {
      expect_updated(was, quoted, seat, worth => 1.0 / (2.5.powi(2) + (price - worth).powi(2)))
      expect answered.chances[seat] == was.chances[seat]
      continue
    }

    expect quoted.chances[seat] == was.chances[seat]
    expect_updated(was, answered, seat, worth => {
      buys = keenness(worth - price - 0.5, 2.5)
      sells = keenness(price - 0.5 - worth, 2.5)
      match answer {
        :buy(stake) => buys.powi(stake)
        :sell(stake) => sells.powi(stake)
        :pass => 1.0 - buys - sells
      }
    })
  }
}

test "whatever is said, an estimate stays between the coins held and one's own span" (
  turns: [Turn; 3],
  coins: Load,
  seat: Seat,
  span: Span,
) {
  var belief = Belief.new()
  for turn in turns {
    belief.hear_quote(turn.quote, 0.5)
    belief.hear_answers(turn, 0.5)
  }

  belief.see_bridge_hold(min(coins, span.sum()))
  expect market.points(belief.coins)
    <= belief.estimate(listener_at(seat, span))
    <= market.points(span.sum())
}

test "a belief survives the longest game, with everyone lying all the way" {
  var belief = Belief.new()
  for coins in 3..=27 {
    belief.see_bridge_hold(coins)
    for quoter in 0..4 {
      var answers = [Answer.sell(1); 4]
      answers[quoter] = :pass
      quote = Quote { quoter, price: 3 }
      belief.hear_quote(quote, 0.1)
      belief.hear_answers(Turn { quote, answers }, 0.1)
    }

    expect belief.estimate(listener_at(1, [9, 9, 9])) >= market.points(coins)
  }
}

// Rounding once gave a pass no chance for any span, and so left nothing to divide by.
test "a listener who doubts everything learns nothing from a pass" {
  var belief = Belief.new()
  turn = Turn { quote: Quote { quoter: 0, price: 8 }, answers: [:pass; 4] }
  belief.hear_answers(turn, Points.units(Int.max_value()))
  expect belief.estimate(listener_at(3, [9, 9, 9]))
    == Belief.new().estimate(listener_at(3, [9, 9, 9]))
}
