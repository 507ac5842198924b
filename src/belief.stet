// What someone believes about the bridge from what everybody can see.
//
// A belief holds no secrets. It gives a chance to each span that each seat might have inspected,
// and a bettor's own pleats only come in when they ask it for an estimate.
import ./bridge { Load, Seat, Span, max_load, max_strength, min_load, min_strength }
import ./market { Answer, Points, Price, Quote, Turn }

const span_count = max_strength * max_strength * max_strength
const all_spans = list_spans()

fn list_spans() -> List<Span> {
  var spans = List<Span>()
  for a in min_strength..=max_strength {
    for b in min_strength..=max_strength {
      for c in min_strength..=max_strength { spans.push([a, b, c]) }
    }
  }

  spans
}

// For each seat, `chances` has an item for each of `all_spans`, and they add up to about 1. They
// leave out the bridge's survival, since that ties neighboring spans together.
pub type Belief { pub readonly coins: Load, chances: [[F64; span_count]; 4] }

pub fn Belief.new() -> Belief {
  Belief { coins: min_load, chances: [[1.0 / F64(span_count); span_count]; 4] }
}

pub fn Belief.see_bridge_hold(edit self, coins: Load) { @coins = coins }

// Returns what a ticket is worth, to the nearest tenth, to someone who inspected `span` at `seat`.
pub fn Belief.estimate(self, seat: Seat, span: Span) -> Price {
  require span.sum() >= @coins

  load = @outlook(seat).expected_load(span) else panic("a span that's strong enough is possible")
  Points.from_float(load, :half_even) else panic("an average of loads is a small number")
}

// A listener's `doubt` is how far, in points, they expect others to stray from an honest estimate.
pub type Doubt = Points where it > 0

// Favors the spans whose owner would have thought that the quoted price was about right.
pub fn Belief.hear_quote(edit self, quote: Quote, doubt: Doubt) {
  @reweigh(quote.quoter, @outlook(quote.quoter), worth => {
    // This falls off slowly, so that an absurd quote is equally absurd for every span.
    miss = (to_float(quote.price) - worth) / to_float(doubt)
    1.0 / (1.0 + miss * miss)
  })
}

// Favors the spans whose owners would have bought, sold or passed as they did.
pub fn Belief.hear_answers(edit self, turn: Turn, doubt: Doubt) {
  // The answers are given at the same time, so none is read in the light of another.
  outlooks = List.filled_by(4, seat => @outlook(seat))
  for seat, answer in turn.answers {
    if seat == turn.quote.quoter { continue }
    @reweigh(seat, outlooks[seat], worth => chance_of(answer, turn.quote, worth, doubt))
  }
}

fn chance_of(answer: Answer, quote: Quote, worth: F64, doubt: Doubt) -> F64 {
  buys = chance_of_taking((worth - to_float(quote.ask())) / to_float(doubt))
  sells = chance_of_taking((to_float(quote.bid()) - worth) / to_float(doubt))
  match answer {
    :buy => buys
    :sell => sells
    // If both are very near a half, this could round to no chance for every span.
    :pass => max(1.0 - buys - sells, least_chance)
  }
}

// Rises smoothly from 0 for a large loss, through a half, to 1 for a large gain.
fn chance_of_taking(gain: F64) -> F64 { 0.5 + 0.5 * gain / (1.0 + gain * gain).sqrt() }

fn to_float(points: Points) -> F64 { F64(points.units) / 10.0 }

// No amount of talk rules a span out. So if the bridge outlasts all that was said about it, there's
// still a possible bridge to estimate from.
const least_chance = 1e-9

// Applies Bayes' rule. `likelihood` says how well an act fits an actor with that estimate.
fn Belief.reweigh(edit self, seat: Seat, outlook: Outlook, likelihood: fn(F64) -> F64) {
  edit chances = @chances[seat]
  for at, span in all_spans {
    chances[at] *= if outlook.expected_load(span) is some(worth) { likelihood(worth) } else { 0.0 }
  }

  total = chances.sum()
  for edit chance in chances { chance = max(chance / total, least_chance) }
}

// A chance for each pair of neighboring pleats, indexed by their strengths. The first of the pair
// is the one that's nearer to the end of the bridge that we're working from.
type Pairs = [[F64; max_strength + 1]; max_strength + 1]

const no_chance: Pairs = [[0.0; max_strength + 1]; max_strength + 1]
const certain: Pairs = [[1.0; max_strength + 1]; max_strength + 1]

// For one number of coins, the chance that every stretch that reaches past a seat's span on that
// side holds them, given the span's two pleats on that side.
data Flanks { coins: Int, left: Pairs, right: Pairs }

// How the rest of the bridge looks from one seat, for each number of coins from today's up.
data Outlook { flanks: List<Flanks> }

fn Belief.outlook(self, seat: Seat) -> Outlook {
  var flanks = List<Flanks>()
  for coins in @coins..=max_load {
    var left = certain, right = certain
    for other in 0..seat { left = cross_span(left, @chances[other], coins, :left) }
    for other in reverse seat + 1..4 { right = cross_span(right, @chances[other], coins, :right) }
    flanks.push(Flanks { coins, left, right })
  }

  Outlook { flanks }
}

type End = left | right

// Takes the chance that all holds as far as a span, and returns the same for the span after it.
fn cross_span(behind: Pairs, chances: [F64], coins: Int, from: End) -> Pairs {
  var last_two = no_chance
  for at, span in all_spans {
    (a, b, c) = match from {
      :left => (span[0], span[1], span[2])
      :right => (span[2], span[1], span[0])
    }

    if a + b + c >= coins { last_two[b][c] += behind[a][b] * chances[at] }
  }

  // Two stretches straddle the border between the spans.
  cross_pleat(cross_pleat(last_two, coins), coins)
}

fn cross_pleat(pairs: Pairs, coins: Int) -> Pairs {
  var next = no_chance
  for [a, b, c] in all_spans {
    if a + b + c >= coins { next[b][c] += pairs[a][b] }
  }

  next
}

fn Flanks.chance_of_holding(self, span: Span) -> F64 {
  [a, b, c] = span
  if a + b + c >= @coins { @left[a][b] * @right[c][b] } else { 0.0 }
}

// Returns none for a span that would already have given way.
fn Outlook.expected_load(self, span: Span) -> F64? {
  today = @flanks[0]
  survived = today.chance_of_holding(span)
  if survived == 0.0 { return none }

  // Each further coin adds one point, times the chance that it's held.
  further = @flanks[1..].sum(flanks => flanks.chance_of_holding(span))
  F64(today.coins) + further / survived
}
