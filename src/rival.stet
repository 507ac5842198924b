// A computer bettor. It's told its own span and what happens in public, and never the bridge.
import random
import ./belief { Belief, Doubt, Listener }
import ./bridge { Load, Seat, Span }
import ./market { Answer, Points, Price, Quote, Stake, Turn, points }
import ./news { News, estimate_from, formed_by }

// `bluff` is the furthest that its quote strays from its estimate, and `margin` is the gain that a
// trade has to beat.
pub table Persona | title: Str | doubt: Doubt | bluff: Points | margin: Points {
  ada             | "Ada"      | 1            | 0             | 0
  bram            | "Bram"     | 2.5          | 1.5           | 0
  cleo            | "Cleo"     | 5            | 0             | 0.2
}

// A rival, or none for you.
pub type Bettor = Persona?

pub type Rival {
  pub readonly persona: Persona,
  pub readonly listener: Listener,
  bluff_seed: u64,
  belief: Belief,
  pub readonly heard: ProofOnly<List<News>> = proof_only([]),
}
  // It believes just what follows from all that it has heard, and from its own pleats.
  claim formed_by(@heard, @listener) is some(formed) and identical(formed, @belief)

  // It keeps the persona, the seat and the pleats that it was dealt.
  claim every method { @persona == old @persona and @listener == old @listener }
  claim @listener.doubt == @persona.doubt

  // It's never told that the bridge held more than its own pleats can, so it always has an
  // estimate.
  claim @belief.coins <= @listener.span.sum()

pub fn Rival.new(
  persona: Persona,
  seat: Seat,
  span: Span,
  your_seat: Seat,
  bluff_seed: u64,
) -> Rival {
  listener = Listener { seat, span, doubt: persona.doubt, your_seat }
  Rival { persona, listener, bluff_seed, belief: Belief.new() }
}

pub spec fn Rival.coins_seen(self) -> Load { @belief.coins }

pub fn Rival.estimate(self) -> Price {
  claim never panics
  claim terminates
  claim result == estimate_from(@heard, @listener)

  @belief.estimate(@listener)
}

pub fn Rival.quote(self) -> Quote {
  claim never panics
  claim terminates

  // Even a bluff is a price that the ticket could still pay, for all that the rival knows.
  claim points(@belief.coins) <= result.price <= points(@listener.span.sum())
  claim result.quoter == @listener.seat

  var rng = random.stream(@bluff_seed, @belief.coins)
  bluff = Points.units(rng.between(-@persona.bluff.units, @persona.bluff.units))
  price = (@estimate() + bluff).clamp(points(@belief.coins), points(@listener.span.sum()))
  Quote { quoter: @listener.seat, price }
}

// No rival passes up more than this on a ticket.
const clear_gain: Points = 0.2

// The whole rule for a rival's answer. It works out the prices for itself, so that a slip in
// `Quote.ask` or `Quote.bid` can't change the rule along with the code.
pub spec fn is_right_answer(
  answer: Answer,
  quote: Quote,
  estimate: Price,
  margin: Points,
  limit: Stake,
) -> Bool {
  ask = quote.price + 0.5
  bid = quote.price - 0.5

  // This is what a ticket promises in the trade that was made, or in the better one passed up.
  gain = match answer {
    :buy(_) => estimate - ask
    :sell(_) => bid - estimate
    :pass => max(estimate - ask, bid - estimate)
  }

  // The margin decides whether it trades. But whatever the table of margins says, it never passes
  // up a clear gain, and every trade pays.
  if answer is :pass { return gain <= margin and gain <= clear_gain }
  gain > margin
    and gain > 0
    and (answer.tickets() >= 2) == (limit >= 2 and gain > 1)
    and (answer.tickets() >= 3) == (limit >= 3 and gain > 2)
}

pub fn Rival.answer(self, quote: Quote, limit: Stake) -> Answer {
  claim never panics
  claim terminates
  claim is_right_answer(result, quote, @estimate(), @persona.margin, limit)

  // Whatever it has heard, it never takes a trade that it knows can't gain.
  claim if result is :buy(_) { quote.ask() < points(@listener.span.sum()) }
  claim if result is :sell(_) { quote.bid() > points(@belief.coins) }

  estimate = @estimate()
  by_buying = estimate - quote.ask()
  by_selling = quote.bid() - estimate
  if by_buying > @persona.margin { return :buy(min(stake_for(by_buying), limit)) }
  if by_selling > @persona.margin { return :sell(min(stake_for(by_selling), limit)) }
  :pass
}

fn stake_for(gain: Points) -> Stake {
  if gain > 2 { 3 } else if gain > 1 { 2 } else { 1 }
}

pub fn Rival.hear_quote(edit self, quote: Quote) {
  claim never panics
  claim terminates
  claim @heard == old @heard + [News.quoted(quote)]

  @belief.hear_quote(quote, @listener.doubt)
  @heard = proof_only(@heard + [News.quoted(quote)])
}

pub fn Rival.hear_answers(edit self, turn: Turn) {
  claim never panics
  claim terminates
  claim @heard == old @heard + [News.answered(turn)]

  @belief.hear_answers(@belief.reading_of(turn, @listener), @listener.doubt)
  @heard = proof_only(@heard + [News.answered(turn)])
}

pub fn Rival.see_bridge_hold(edit self, coins: Load) {
  proved require coins <= @listener.span.sum()
  claim never panics
  claim terminates
  claim @heard == old @heard + [News.held(coins)]

  @belief.see_bridge_hold(coins)
  @heard = proof_only(@heard + [News.held(coins)])
}
