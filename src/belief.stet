// What someone believes about the bridge from what everybody can see.
//
// A belief gives a chance to each span that each seat might have inspected. A bettor's own pleats
// only come in when they ask it for an estimate, or how to read a trade of several tickets. This
// file has Bayes' rule, which keeps those chances up to date.
part belief/outlook, belief/reading, proofs/belief, proofs/reading

import ./bridge { Load, Seat, Span, max_load, max_strength, min_load, min_strength }
import ./market { Answer, Points, Price, Quote, Stake, Turn }

const span_count = max_strength * max_strength * max_strength
const all_spans = list_spans()

fn list_spans() -> List<Span> {
  var spans = List<Span>()
  for a in min_strength..=max_strength {
    for b in min_strength..=max_strength {
      for c in min_strength..=max_strength { spans.push([a, b, c]) }
    }
  }

  spans
}

// One seat's chance for each of `all_spans`. They add up to about 1.
type Chances = [F64; span_count]

// The chances leave out the bridge's survival, since that ties neighboring spans together.
pub type Belief { pub readonly coins: Load, chances: [Chances; 4] }
  claim every seat in 0..4 { rules_nothing_out(@chances[seat]) }

spec fn rules_nothing_out(chances: Chances) -> Bool {
  every chance in chances { least_chance <= chance <= 1.0 }
}

pub fn Belief.new() -> Belief {
  Belief { coins: min_load, chances: [[1.0 / F64(span_count); span_count]; 4] }
}

pub fn Belief.see_bridge_hold(edit self, coins: Load) {
  claim @coins == coins and identical(@chances, old @chances)

  @coins = coins
}

// A listener's `doubt` is how far, in points, they expect others to stray from an honest estimate.
pub type Doubt = Points where it > 0

// Someone who follows the news, and the pleats that they inspected.
pub data Listener {
  seat: Seat,
  span: Span,
  doubt: Doubt,
  your_seat: Seat,  // the player's, since only the player's trade may be read as a smaller one
}

// Returns what a ticket is worth to the listener, to the nearest tenth.
pub fn Belief.estimate(self, listener: Listener) -> Price {
  require listener.span.sum() >= @coins
  claim never panics
  claim terminates

  // It's no less than the coins that were held, and no more than one's own pleats could hold.
  claim 10 * @coins <= result.units <= 10 * listener.span.sum()

  load = @outlook(listener.seat).expected_load(listener.span)
    else panic("a span that's strong enough is possible")
  proof rounds_above(load, @coins)
  proof rounds_below(load, listener.span.sum())
  Points.units(Int((10.0 * load).round_half_even()))
}

// Favors the spans whose owner would have thought that the quoted price was about right.
pub fn Belief.hear_quote(edit self, quote: Quote, doubt: Doubt) {
  claim never panics
  claim terminates
  claim @coins == old @coins

  @reweigh(quote.quoter, @outlook(quote.quoter), worth => {
    // This falls off slowly, so that an absurd quote is equally absurd for every span.
    miss = (to_float(quote.price) - worth) / to_float(doubt)
    1.0 / (1.0 + miss * miss)
  })
}

// Favors the spans whose owners would have bought, sold or passed as they did.
pub fn Belief.hear_answers(edit self, turn: Turn, doubt: Doubt) {
  claim never panics
  claim terminates
  claim @coins == old @coins

  // The answers are given at the same time, so none is read in the light of another.
  outlooks = List.filled_by(4, seat => @outlook(seat))
  for seat, answer in turn.answers {
    if seat == turn.quote.quoter { continue }
    @reweigh(seat, outlooks[seat], worth => chance_of(answer, turn.quote, worth, doubt))
  }
}

// An estimate before it's rounded, with room for the errors of floats.
type Worth = F64 where F64(min_load) <= it <= F64(max_load + 1)

type Chance = F64 where least_chance <= it <= 1.0

// A trade of three tickets cubes a chance, so this is `least_chance` cubed, with a factor of ten to
// spare for rounding.
const least_likelihood = 1e-28

type Likelihood = F64 where least_likelihood <= it <= 1.0

fn chance_of(answer: Answer, quote: Quote, worth: Worth, doubt: Doubt) -> Likelihood {
  claim never panics
  claim terminates

  buys = chance_of_taking((worth - to_float(quote.ask())) / to_float(doubt))
  sells = chance_of_taking((to_float(quote.bid()) - worth) / to_float(doubt))
  match answer {
    :buy(stake) => for_each_ticket(buys, stake)
    :sell(stake) => for_each_ticket(sells, stake)
    // If both are very near a half, this could round to no chance for every span.
    :pass => max(1.0 - buys - sells, least_chance)
  }
}

// Each further ticket counts as the same news again. Asking how likely a gain of one or two points
// was wouldn't do: that curve flattens out, so at a poor price it makes a large trade weaker news.
fn for_each_ticket(chance: Chance, stake: Stake) -> Likelihood {
  claim never panics

  match stake {
    1 => chance
    2 => chance * chance
    else => chance * chance * chance
  }
}

// Rises smoothly from 0 for a large loss, through a half, to 1 for a large gain.
fn chance_of_taking(gain: F64) -> Chance {
  require -1000.0 <= gain <= 1000.0
  claim never panics
  claim terminates

  0.5 + 0.5 * gain / (1.0 + gain * gain).sqrt()
}

fn to_float(points: Points) -> F64 { F64(points.units) / 10.0 }

// No amount of talk rules a span out. So if the bridge outlasts all that was said about it, there's
// still a possible bridge to estimate from.
const least_chance = 1e-9

// The least that's left of a possible span's chance once it has been weighed. It's `least_chance`
// times `least_likelihood`, again with a factor of ten to spare.
const least_weighed = 1e-38

// Applies Bayes' rule. `likelihood` says how well an act fits an actor with that estimate.
fn Belief.reweigh(edit self, seat: Seat, outlook: Outlook, likelihood: fn(Worth) -> Likelihood) {
  claim never panics
  claim terminates
  claim @coins == old @coins

  edit chances = @chances[seat]
  for at, span in all_spans {
    invariant every i in 0..at { 0.0 <= chances[i] <= 1.0 }
    invariant every i in at..span_count { least_chance <= chances[i] <= 1.0 }
    invariant if at == span_count { chances[span_count - 1] >= least_weighed }

    proof strong_spans_are_last(9, 9)
    chances[at] *= if outlook.expected_load(span) is some(worth) { likelihood(worth) } else { 0.0 }
  }

  normalize(edit chances)
}

fn normalize(edit chances: Chances) {
  // The last span is the strongest, so it's always possible, and there's something to divide by.
  proved require chances[span_count - 1] >= least_weighed,
    every chance in chances { 0.0 <= chance <= 1.0 }
  claim rules_nothing_out(chances)

  total = chances.sum()
  prove every i in 0..span_count { chances[i] <= total }
  for at in 0..span_count {
    invariant every i in 0..at { least_chance <= chances[i] <= 1.0 }

    chances[at] = max(chances[at] / total, least_chance)
  }
}
