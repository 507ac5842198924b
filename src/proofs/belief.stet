// Why an estimate always comes out, and in its range, although it's worked out in floats.
//
// An estimate divides the chances of holding more coins by the chance of holding today's. That
// divisor isn't zero, since no span is ever ruled out and the others might all be nines. And no
// quotient is over 1, since more coins only leave terms out of a sum, and rounding keeps order.
part of belief

// A lone pleat is crossed like a span, with no chances to weigh it by.
const ones: Chances = [1.0; span_count]

spec fn is_ordered(low: Pairs, high: Pairs, top: F64) -> Bool {
  every a in 0..10 {
    every b in 0..10 { 0.0 <= low[a][b] <= high[a][b] <= top }
  }
}

// This only covers the pairs that would hold the coins if a nine came before them.
spec fn is_at_least(pairs: Pairs, coins: Int, bottom: F64) -> Bool {
  every a in 1..10 {
    every b in 1..10 {
      if 9 + a + b >= coins { pairs[a][b] >= bottom }
    }
  }
}

// Loose limits on a flank, by the number of spans that it has crossed.
const tops = [1.0, 1e9, 1e18, 1e27]
const bottoms = [1.0, 9e-10, 8e-19, 7e-28]

spec fn is_sound(later: Pairs, today: Pairs, coins: Int, crossed: Seat) -> Bool {
  is_ordered(later, today, tops[crossed]) and is_at_least(today, coins, bottoms[crossed])
}

// Says that `later` is for `more` coins than today, and is no likelier to hold them.
spec fn follows(later: Flanks, today: Flanks, more: Int) -> Bool {
  opaque
  later.coins == today.coins + more
    and is_sound(later.left, today.left, today.coins, 3)
    and is_sound(later.right, today.right, today.coins, 3)
}

// What the loop in `cross_span` or `cross_pleat` has added up after `done` spans.
spec fn carried(pairs: Pairs, chances: Chances, coins: Int, from: End, done: Int) -> Pairs {
  require 0 <= done <= span_count

  if done == 0 { return no_chance }
  var next = carried(pairs, chances, coins, from, done - 1)
  span = all_spans[done - 1]
  (a, b, c) = if from is :left { (span[0], span[1], span[2]) } else { (span[2], span[1], span[0]) }
  if a + b + c >= coins { next[b][c] += pairs[a][b] * chances[done - 1] }
  next
}

// One side of the bridge, after crossing that many spans from its end.
spec fn flank(belief: Belief, coins: Load, from: End, crossed: Seat) -> Pairs {
  if crossed == 0 { return certain }
  seat = if from is :left { crossed - 1 } else { 4 - crossed }
  cross_span(flank(belief, coins, from, crossed - 1), belief.chances[seat], coins, from)
}

proof fn product_is_ordered(p: F64, q: F64, x: F64, y: F64) {
  require 0.0 <= p <= q <= 1e28, 0.0 <= x <= y <= 1e28
  claim 0.0 <= p * x <= q * y
}

proof fn sum_is_ordered(p: F64, q: F64, x: F64, y: F64) {
  require 0.0 <= p <= q <= 1e40, 0.0 <= x <= y <= 1e40
  claim 0.0 <= p + x <= q + y
  claim q <= q + y, y <= q + y
}

proof fn carried_is_small(
  pairs: Pairs,
  chances: Chances,
  coins: Load,
  from: End,
  top: F64,
  done: Int,
) {
  require is_ordered(pairs, pairs, top),
    rules_nothing_out(chances),
    1.0 <= top <= 1e28,
    0 <= done <= span_count
  claim every b in 0..10 {
    every c in 0..10 {
      0.0 <= carried(pairs, chances, coins, from, done)[b][c] <= F64(done) * 1.25 * top
    }
  }

  if done > 0 { carried_is_small(pairs, chances, coins, from, top, done - 1) }
}

proof fn carried_falls(
  low: Pairs,
  high: Pairs,
  chances: Chances,
  more: Load,
  fewer: Load,
  from: End,
  top: F64,
  done: Int,
) {
  require is_ordered(low, high, top),
    rules_nothing_out(chances),
    1.0 <= top <= 1e28,
    fewer <= more,
    0 <= done <= span_count
  claim is_ordered(
    carried(low, chances, more, from, done),
    carried(high, chances, fewer, from, done),
    950.0 * top,
  )

  carried_is_small(high, chances, fewer, from, top, done)
  prove F64(done) * 1.25 * top <= 950.0 * top
  if done > 0 {
    carried_falls(low, high, chances, more, fewer, from, top, done - 1)
    span = all_spans[done - 1]
    (a, b, c) = if from is :left {
      (span[0], span[1], span[2])
    } else {
      (span[2], span[1], span[0])
    }

    chance = chances[done - 1]
    product_is_ordered(low[a][b], high[a][b], chance, chance)
    sum_is_ordered(
      carried(low, chances, more, from, done - 1)[b][c],
      carried(high, chances, fewer, from, done - 1)[b][c],
      low[a][b] * chance,
      high[a][b] * chance,
    )
  }
}

// A sum is at least the term of the span `at`, whose pleats are 9, b and c from that end.
proof fn carried_keeps(
  pairs: Pairs,
  chances: Chances,
  coins: Load,
  from: End,
  at: Int,
  b: Int,
  c: Int,
  done: Int,
) {
  require is_ordered(pairs, pairs, 1e28), rules_nothing_out(chances), 0 <= at < done <= span_count
  require all_spans[at][1] == b,
    all_spans[at][if from is :left { 0 } else { 2 }] == 9,
    all_spans[at][if from is :left { 2 } else { 0 }] == c,
    9 + b + c >= coins
  claim carried(pairs, chances, coins, from, done)[b][c] >= pairs[9][b] * chances[at]

  carried_is_small(pairs, chances, coins, from, 1e28, done - 1)
  if done > at + 1 {
    carried_keeps(pairs, chances, coins, from, at, b, c, done - 1)
  }
}

// Where the span [9, b, c] is in `all_spans`. That counts up like an odometer, so each of the 8
// weaker first pleats has had its 9 * 9 spans before it.
spec fn place_of_strong_span(b: Int, c: Int) -> Int { 8 * 9 * 9 + 9 * (b - 1) + c - 1 }

proof fn strong_spans_are_last(b: Int, c: Int) {
  require 1 <= b <= 9, 1 <= c <= 9
  claim all_spans[place_of_strong_span(b, c)] == [9, b, c]
}

proof fn pleat_keeps(pairs: Pairs, coins: Load, b: Int, c: Int) {
  require is_ordered(pairs, pairs, 1e28), 1 <= b <= 9, 1 <= c <= 9
  claim if 9 + b + c >= coins { cross_pleat(pairs, coins)[b][c] >= pairs[9][b] }

  strong_spans_are_last(b, c)
  if 9 + b + c >= coins {
    carried_keeps(pairs, ones, coins, :left, place_of_strong_span(b, c), b, c, span_count)
  }
}

proof fn span_falls(
  low: Pairs,
  high: Pairs,
  chances: Chances,
  more: Load,
  fewer: Load,
  from: End,
  top: F64,
) {
  require is_ordered(low, high, top), rules_nothing_out(chances), fewer <= more, 1.0 <= top <= 1e18
  claim is_ordered(
    cross_span(low, chances, more, from),
    cross_span(high, chances, fewer, from),
    950.0 * (950.0 * (950.0 * top)),
  )

  low_two = carried(low, chances, more, from, span_count)
  high_two = carried(high, chances, fewer, from, span_count)
  carried_falls(low, high, chances, more, fewer, from, top, span_count)
  carried_falls(low_two, high_two, ones, more, fewer, :left, 950.0 * top, span_count)
  carried_falls(
    cross_pleat(low_two, more),
    cross_pleat(high_two, fewer),
    ones,
    more,
    fewer,
    :left,
    950.0 * (950.0 * top),
    span_count,
  )
}

proof fn span_keeps(behind: Pairs, chances: Chances, coins: Load, from: End, b: Int, c: Int) {
  require is_ordered(behind, behind, 1e18), rules_nothing_out(chances), 1 <= b <= 9, 1 <= c <= 9
  claim if 9 + b + c >= coins {
    cross_span(behind, chances, coins, from)[b][c] >= behind[9][9] * chances[span_count - 1]
  }

  last_two = carried(behind, chances, coins, from, span_count)
  carried_is_small(behind, chances, coins, from, 1e18, span_count)
  carried_is_small(last_two, ones, coins, :left, 1e21, span_count)
  carried_keeps(behind, chances, coins, from, span_count - 1, 9, 9, span_count)
  pleat_keeps(last_two, coins, 9, b)
  pleat_keeps(cross_pleat(last_two, coins), coins, b, c)
}

proof fn flank_is_sound(belief: Belief, more: Load, fewer: Load, from: End, crossed: Seat) {
  require fewer <= more
  claim is_sound(
    flank(belief, more, from, crossed),
    flank(belief, fewer, from, crossed),
    fewer,
    crossed,
  )

  if crossed > 0 {
    flank_is_sound(belief, more, fewer, from, crossed - 1)
    chances = belief.chances[if from is :left { crossed - 1 } else { 4 - crossed }]
    behind = flank(belief, fewer, from, crossed - 1)
    span_falls(
      flank(belief, more, from, crossed - 1),
      behind,
      chances,
      more,
      fewer,
      from,
      tops[crossed - 1],
    )
    prove 950.0 * (950.0 * (950.0 * tops[crossed - 1])) <= tops[crossed] by { cases crossed }
    prove behind[9][9] * chances[span_count - 1] >= bottoms[crossed] by { cases crossed }
    prove every b in 1..10 {
      every c in 1..10 {
        if 9 + b + c >= fewer {
          cross_span(behind, chances, fewer, from)[b][c] >= bottoms[crossed]
        }
      }
    } by {
      span_keeps(behind, chances, fewer, from, b, c)
    }
  }
}

proof fn flanks_follow(belief: Belief, seat: Seat, coins: Load) {
  require coins >= belief.coins
  claim follows(belief.flanks(seat, coins), belief.flanks(seat, belief.coins), coins - belief.coins)

  flank_is_sound(belief, coins, belief.coins, :left, seat)
  flank_is_sound(belief, coins, belief.coins, :right, 3 - seat)
}

proof fn holding_falls(later: Flanks, today: Flanks, more: Int, span: Span) {
  require follows(later, today, more), more >= 0
  claim 0.0 <= later.chance_of_holding(span) <= today.chance_of_holding(span)
  claim if span.sum() >= today.coins { 1e-55 <= today.chance_of_holding(span) <= 1e55 }
  claim if span.sum() < today.coins + more { later.chance_of_holding(span) == 0.0 }

  // The chance is a product of the two flanks, and each of those falls.
  [a, b, c] = span
  product_is_ordered(later.left[a][b], today.left[a][b], later.right[c][b], today.right[c][b])
}

// Says that `total` is no more than `count` terms of at most `each` could round to.
spec fn is_within(total: F64, count: Int, each: F64) -> Bool {
  0 <= count <= 24 and 0.0 <= total <= F64(count) * 1.0001 * each
}

proof fn one_more_is_within(total: F64, next: F64, count: Int, each: F64) {
  require is_within(total, count, each), count < 24, 1e-55 <= each <= 1e55, 0.0 <= next <= each
  claim is_within(total + next, count + 1, each)
}

proof fn average_is_within(further: F64, survived: F64, coins: Load, most: Load) {
  require is_within(further, most - coins, survived), 1e-55 <= survived <= 1e55
  claim F64(coins) <= F64(coins) + further / survived <= F64(most) + 0.01
}

// Taking each load in turn makes these two much quicker to prove.
proof fn rounds_above(load: Worth, least: Load) {
  require F64(least) <= load
  claim 10 * least <= Int((10.0 * load).round_half_even()) by { cases least }
}

proof fn rounds_below(load: Worth, most: Load) {
  require load <= F64(most) + 0.01
  claim Int((10.0 * load).round_half_even()) <= 10 * most by { cases most }
}
