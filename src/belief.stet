// What someone believes about the bridge from what everybody can see.
//
// A belief holds no secrets. It gives a chance to each span that each seat might have inspected,
// and a bettor's own pleats only come in when they ask it for an estimate.
import ./bridge { Load, Seat, Span, max_load, max_strength, min_load, min_strength }
import ./market { Points, Price }

const all_spans = list_spans()

fn list_spans() -> List<Span> {
  var spans = List<Span>()
  for a in min_strength..=max_strength {
    for b in min_strength..=max_strength {
      for c in min_strength..=max_strength { spans.push([a, b, c]) }
    }
  }

  spans
}

// For each seat, `chances` has an item for each of `all_spans`, and they add up to 1. They leave
// out the bridge's survival, since that ties neighboring spans together.
pub type Belief { pub readonly coins: Load, chances: List<List<F64>> }

pub fn Belief.new() -> Belief {
  even = List.filled(all_spans.size, 1.0 / F64(all_spans.size))
  Belief { coins: min_load, chances: List.filled(4, even) }
}

pub fn Belief.see_bridge_hold(edit self, coins: Load) { @coins = coins }

// Returns what a ticket is worth, to the nearest tenth, to someone who inspected `span` at `seat`.
pub fn Belief.estimate(self, seat: Seat, span: Span) -> Price {
  require span.sum() >= @coins

  load = @outlook(seat).expected_load(span) else panic("a span that's strong enough is possible")
  price = Points.from_float(load, :half_even) else panic("an average of loads is a small number")
  price
}

// A chance for each pair of neighboring pleats, indexed by their strengths. The first of the pair
// is the one that's nearer to the end of the bridge that we're working from.
type Pairs = [[F64; max_strength + 1]; max_strength + 1]

const no_chance: Pairs = [[0.0; max_strength + 1]; max_strength + 1]
const certain: Pairs = [[1.0; max_strength + 1]; max_strength + 1]

// For one number of coins, the chance that every stretch that reaches past a seat's span on that
// side holds them, given the span's two pleats on that side.
data Flanks { coins: Int, left: Pairs, right: Pairs }

// How the rest of the bridge looks from one seat, for each number of coins from today's up.
data Outlook { flanks: List<Flanks> }

fn Belief.outlook(self, seat: Seat) -> Outlook {
  var flanks = List<Flanks>()
  for coins in @coins..=max_load {
    var left = certain, right = certain
    for other in 0..seat { left = cross_span(left, @chances[other], coins, :left) }
    for other in reverse seat + 1..4 { right = cross_span(right, @chances[other], coins, :right) }
    flanks.push(Flanks { coins, left, right })
  }

  Outlook { flanks }
}

type End = left | right

// Takes the chance that all holds as far as a span, and returns the same for the span after it.
fn cross_span(behind: Pairs, chances: [F64], coins: Int, from: End) -> Pairs {
  var last_two = no_chance
  for at, span in all_spans {
    (a, b, c) = match from {
      :left => (span[0], span[1], span[2])
      :right => (span[2], span[1], span[0])
    }

    if a + b + c >= coins { last_two[b][c] += behind[a][b] * chances[at] }
  }

  // Two stretches straddle the border between the spans.
  cross_pleat(cross_pleat(last_two, coins), coins)
}

fn cross_pleat(pairs: Pairs, coins: Int) -> Pairs {
  var next = no_chance
  for [a, b, c] in all_spans {
    if a + b + c >= coins { next[b][c] += pairs[a][b] }
  }

  next
}

fn Flanks.chance_of_holding(self, span: Span) -> F64 {
  [a, b, c] = span
  if a + b + c >= @coins { @left[a][b] * @right[c][b] } else { 0.0 }
}

// Returns none for a span that would already have given way.
fn Outlook.expected_load(self, span: Span) -> F64? {
  today = @flanks[0]
  survived = today.chance_of_holding(span)
  if survived == 0.0 { return none }

  // Each further coin adds one point, times the chance that it's held.
  further = @flanks[1..].sum(flanks => flanks.chance_of_holding(span))
  F64(today.coins) + further / survived
}
