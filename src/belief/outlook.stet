// The arithmetic that turns each seat's chances into the load that a bridge is expected to hold.
//
// There are too many bridges to count. So this works inward from each end to one seat's span, a
// pleat at a time, and keeps the chance that everything on that side holds, which is its flank.
part of belief

// A chance for each pair of neighboring pleats, indexed by their strengths. The first of the pair
// is the one that's nearer to the end of the bridge that we're working from.
type Pairs = [[F64; max_strength + 1]; max_strength + 1]

const no_chance: Pairs = [[0.0; max_strength + 1]; max_strength + 1]
const certain: Pairs = [[1.0; max_strength + 1]; max_strength + 1]

// For one number of coins, the chance that every stretch that reaches past a seat's span on that
// side holds them, given the span's two pleats on that side.
data Flanks { coins: Int, left: Pairs, right: Pairs }

// How the rest of the bridge looks from one seat, for each number of coins from today's up.
type Outlook { flanks: List<Flanks> }
  claim @flanks.size > 0 and @flanks[0].coins == max_load + 1 - @flanks.size >= min_load
  claim every more, later in @flanks { follows(later, @flanks[0], more) }

fn Belief.outlook(self, seat: Seat) -> Outlook {
  claim never panics
  claim terminates
  claim result.flanks[0].coins == @coins

  var flanks = List<Flanks>()
  for coins in @coins..max_load + 1 {
    invariant flanks.size == coins - @coins
    invariant if flanks.size > 0 { identical(flanks[0], @flanks(seat, @coins)) }

    proof flanks_follow(self, seat, coins)
    flanks.push(@flanks(seat, coins))
  }

  Outlook { flanks }
}

fn Belief.flanks(self, seat: Seat, coins: Load) -> Flanks {
  claim never panics
  claim terminates
  claim result.coins == coins
  claim identical(result.left, flank(self, coins, :left, seat))
  claim identical(result.right, flank(self, coins, :right, 3 - seat))

  var left = certain, right = certain
  for other in 0..seat { left = cross_span(left, @chances[other], coins, :left) }

  for other in reverse seat + 1..4 {
    invariant identical(right, flank(self, coins, :right, 4 - other))

    right = cross_span(right, @chances[other], coins, :right)
  }

  Flanks { coins, left, right }
}

type End = left | right

// Takes the chance that all holds as far as a span, and returns the same for the span after it.
fn cross_span(behind: Pairs, chances: Chances, coins: Int, from: End) -> Pairs {
  claim never panics
  claim terminates
  claim identical(
    result,
    cross_pleat(cross_pleat(carried(behind, chances, coins, from, span_count), coins), coins),
  )

  var last_two = no_chance
  for at, span in all_spans {
    invariant identical(last_two, carried(behind, chances, coins, from, at))

    (a, b, c) = match from {
      :left => (span[0], span[1], span[2])
      :right => (span[2], span[1], span[0])
    }

    if a + b + c >= coins { last_two[b][c] += behind[a][b] * chances[at] }
  }

  // Two stretches straddle the border between the spans.
  cross_pleat(cross_pleat(last_two, coins), coins)
}

fn cross_pleat(pairs: Pairs, coins: Int) -> Pairs {
  claim never panics
  claim terminates
  claim identical(result, carried(pairs, ones, coins, :left, span_count))

  var next = no_chance
  for at, [a, b, c] in all_spans {
    // This is the same sum as in `cross_span`, so the two share their lemmas.
    invariant identical(next, carried(pairs, ones, coins, :left, at))

    prove identical(pairs[a][b] * ones[at], pairs[a][b])
    if a + b + c >= coins { next[b][c] += pairs[a][b] }
  }

  next
}

fn Flanks.chance_of_holding(self, span: Span) -> F64 {
  [a, b, c] = span
  if a + b + c >= @coins { @left[a][b] * @right[c][b] } else { 0.0 }
}

// Returns none for a span that would already have given way.
fn Outlook.expected_load(self, span: Span) -> F64? {
  claim never panics
  claim terminates
  claim (result is not none) == (span.sum() >= @flanks[0].coins)
  claim if result is some(load) { F64(@flanks[0].coins) <= load <= F64(span.sum()) + 0.01 }

  today = @flanks[0]
  survived = today.chance_of_holding(span)
  proof holding_falls(today, today, 0, span)
  if survived == 0.0 { return none }

  // Each further coin adds one point, times the chance that it's held.
  var further = 0.0
  spec spare = span.sum() - today.coins
  for more in 1..@flanks.size {
    invariant is_within(further, min(more - 1, spare), survived)

    held = @flanks[more].chance_of_holding(span)
    proof holding_falls(@flanks[more], today, more, span)
    proof one_more_is_within(further, held, min(more - 1, spare), survived)
    further += held
  }

  proof average_is_within(further, survived, today.coins, span.sum())
  F64(today.coins) + further / survived
}
