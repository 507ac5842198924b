// What someone believes about the bridge from what everybody can see.
//
// A belief gives a chance to each span that each seat might have inspected. A bettor's own pleats
// only come in when they ask it for an estimate, or how to read a trade of several tickets.
part proofs/belief, proofs/reading

import ./bridge { Load, Seat, Span, max_load, max_strength, min_load, min_strength }
import ./market { Answer, Points, Price, Quote, Stake, Turn }

const span_count = max_strength * max_strength * max_strength
const all_spans = list_spans()

fn list_spans() -> List<Span> {
  var spans = List<Span>()
  for a in min_strength..=max_strength {
    for b in min_strength..=max_strength {
      for c in min_strength..=max_strength { spans.push([a, b, c]) }
    }
  }

  spans
}

// One seat's chance for each of `all_spans`. They add up to about 1.
type Chances = [F64; span_count]

// The chances leave out the bridge's survival, since that ties neighboring spans together.
pub type Belief { pub readonly coins: Load, chances: [Chances; 4] }
  claim every seat in 0..4 { rules_nothing_out(@chances[seat]) }

spec fn rules_nothing_out(chances: Chances) -> Bool {
  every chance in chances { least_chance <= chance <= 1.0 }
}

pub fn Belief.new() -> Belief {
  Belief { coins: min_load, chances: [[1.0 / F64(span_count); span_count]; 4] }
}

pub fn Belief.see_bridge_hold(edit self, coins: Load) {
  claim @coins == coins and identical(@chances, old @chances)

  @coins = coins
}

// A listener's `doubt` is how far, in points, they expect others to stray from an honest estimate.
pub type Doubt = Points where it > 0

// Someone who follows the news, and the pleats that they inspected.
pub data Listener {
  seat: Seat,
  span: Span,
  doubt: Doubt,
  your_seat: Seat,  // the player's, since only the player's trade may be read as a smaller one
}

// Returns what a ticket is worth to the listener, to the nearest tenth.
pub fn Belief.estimate(self, listener: Listener) -> Price {
  require listener.span.sum() >= @coins
  claim never panics
  claim terminates

  // It's no less than the coins that were held, and no more than one's own pleats could hold.
  claim 10 * @coins <= result.units <= 10 * listener.span.sum()

  load = @outlook(listener.seat).expected_load(listener.span)
    else panic("a span that's strong enough is possible")
  proof rounds_above(load, @coins)
  proof rounds_below(load, listener.span.sum())
  Points.units(Int((10.0 * load).round_half_even()))
}

// Favors the spans whose owner would have thought that the quoted price was about right.
pub fn Belief.hear_quote(edit self, quote: Quote, doubt: Doubt) {
  claim never panics
  claim terminates
  claim @coins == old @coins

  @reweigh(quote.quoter, @outlook(quote.quoter), worth => {
    // This falls off slowly, so that an absurd quote is equally absurd for every span.
    miss = (to_float(quote.price) - worth) / to_float(doubt)
    1.0 / (1.0 + miss * miss)
  })
}

// Favors the spans whose owners would have bought, sold or passed as they did.
pub fn Belief.hear_answers(edit self, turn: Turn, doubt: Doubt) {
  claim never panics
  claim terminates
  claim @coins == old @coins

  // The answers are given at the same time, so none is read in the light of another.
  outlooks = List.filled_by(4, seat => @outlook(seat))
  for seat, answer in turn.answers {
    if seat == turn.quote.quoter { continue }
    @reweigh(seat, outlooks[seat], worth => chance_of(answer, turn.quote, worth, doubt))
  }
}

// Returns the turn as the listener takes it. By Bayes' rule alone, your larger trade can be weaker
// news, since the spans that make you keenest needn't be the best ones beside the listener's own.
// So your answer counts as the number of tickets, up to yours, that moves the estimate furthest
// your way. Of equally good numbers, it counts as the largest.
pub fn Belief.reading_of(self, turn: Turn, listener: Listener) -> Turn {
  require listener.span.sum() >= @coins
  claim never panics
  claim terminates
  claim is_cut_from(result, turn, listener.your_seat)
  claim every stake in 1..=turn.answers[listener.your_seat].tickets() {
    is_no_weaker(
      turn.answers[listener.your_seat],
      @estimate_after(result, listener),
      @estimate_after(turn.with_stake(listener.your_seat, stake), listener),
    )
  }

  yours = turn.answers[listener.your_seat]
  if yours.tickets() <= 1 { return turn }

  var reading = turn, best = @estimate_after(turn, listener)
  for stake in reverse 1..yours.tickets() {
    invariant is_cut_from(reading, turn, listener.your_seat)
      and best == @estimate_after(reading, listener)
    invariant every tried in stake..=yours.tickets() {
      is_no_weaker(
        yours,
        best,
        @estimate_after(turn.with_stake(listener.your_seat, tried), listener),
      )
    }

    smaller = turn.with_stake(listener.your_seat, stake)
    estimate = @estimate_after(smaller, listener)
    is_better = if yours is :buy(_) { estimate > best } else { estimate < best }
    if is_better {
      reading = smaller
      best = estimate
    }
  }

  reading
}

// Says that a reading is the turn itself, or differs only in that you traded fewer tickets.
spec fn is_cut_from(reading: Turn, turn: Turn, your_seat: Seat) -> Bool {
  taken = reading.answers[your_seat].tickets()
  reading == turn
    or (1 <= taken < turn.answers[your_seat].tickets()
      and reading == turn.with_stake(your_seat, taken))
}

// Says that one estimate is at least as far as another in the direction of this trade.
spec fn is_no_weaker(trade: Answer, estimate: Price, other: Price) -> Bool {
  if trade is :buy(_) { estimate >= other } else { estimate <= other }
}

fn Belief.estimate_after(self, turn: Turn, listener: Listener) -> Price {
  require listener.span.sum() >= @coins
  claim never panics
  claim terminates

  var belief = self
  belief.hear_answers(turn, listener.doubt)
  belief.estimate(listener)
}

// Something that every bettor sees happen.
pub type News = quoted(Quote) | answered(Turn) | held(Load)

// The belief of someone who has taken in this news, in order, and nothing else.
pub spec fn formed_by(news: [News], listener: Listener) -> Belief? {
  latest = news.last() else return Belief.new()
  earlier = try formed_by(news[..news.size - 1], listener)
  if earlier.after(latest, listener) returns some(later) { return later }
  none
}

// Returns none if the listener's own pleats couldn't have held the coins.
fn Belief.after(self, news: News, listener: Listener) -> Belief? {
  claim never panics
  claim terminates

  if listener.span.sum() < @coins { return none }
  var belief = self
  match news {
    :quoted(quote) => belief.hear_quote(quote, listener.doubt)
    :answered(turn) => belief.hear_answers(@reading_of(turn, listener), listener.doubt)
    :held(coins) => belief.see_bridge_hold(coins)
  }

  belief
}

// An estimate before it's rounded, with room for the errors of floats.
type Worth = F64 where F64(min_load) <= it <= F64(max_load + 1)

type Chance = F64 where least_chance <= it <= 1.0

// This has room for the cube of a chance.
type Likelihood = F64 where 1e-28 <= it <= 1.0

fn chance_of(answer: Answer, quote: Quote, worth: Worth, doubt: Doubt) -> Likelihood {
  claim never panics
  claim terminates

  buys = chance_of_taking((worth - to_float(quote.ask())) / to_float(doubt))
  sells = chance_of_taking((to_float(quote.bid()) - worth) / to_float(doubt))
  match answer {
    :buy(stake) => for_each_ticket(buys, stake)
    :sell(stake) => for_each_ticket(sells, stake)
    // If both are very near a half, this could round to no chance for every span.
    :pass => max(1.0 - buys - sells, least_chance)
  }
}

// Each further ticket counts as the same news again. Asking how likely a gain of one or two points
// was wouldn't do: that curve flattens out, so at a poor price it makes a large trade weaker news.
fn for_each_ticket(chance: Chance, stake: Stake) -> Likelihood {
  claim never panics

  match stake {
    1 => chance
    2 => chance * chance
    else => chance * chance * chance
  }
}

// Rises smoothly from 0 for a large loss, through a half, to 1 for a large gain.
fn chance_of_taking(gain: F64) -> Chance {
  require -1000.0 <= gain <= 1000.0
  claim never panics
  claim terminates

  0.5 + 0.5 * gain / (1.0 + gain * gain).sqrt()
}

fn to_float(points: Points) -> F64 { F64(points.units) / 10.0 }

// No amount of talk rules a span out. So if the bridge outlasts all that was said about it, there's
// still a possible bridge to estimate from.
const least_chance = 1e-9

// Applies Bayes' rule. `likelihood` says how well an act fits an actor with that estimate.
fn Belief.reweigh(edit self, seat: Seat, outlook: Outlook, likelihood: fn(Worth) -> Likelihood) {
  claim never panics
  claim terminates
  claim @coins == old @coins

  edit chances = @chances[seat]
  for at, span in all_spans {
    invariant every i in 0..at { 0.0 <= chances[i] <= 1.0 }
    invariant every i in at..span_count { least_chance <= chances[i] <= 1.0 }
    invariant if at == span_count { chances[span_count - 1] >= 1e-38 }

    proof strong_spans_are_last(9, 9)
    chances[at] *= if outlook.expected_load(span) is some(worth) { likelihood(worth) } else { 0.0 }
  }

  normalize(edit chances)
}

fn normalize(edit chances: Chances) {
  // The last span is the strongest, so it's always possible, and there's something to divide by.
  proved require chances[span_count - 1] >= 1e-38, every chance in chances { 0.0 <= chance <= 1.0 }
  claim rules_nothing_out(chances)

  total = chances.sum()
  prove every i in 0..span_count { chances[i] <= total }
  for at in 0..span_count {
    invariant every i in 0..at { least_chance <= chances[i] <= 1.0 }

    chances[at] = max(chances[at] / total, least_chance)
  }
}

// A chance for each pair of neighboring pleats, indexed by their strengths. The first of the pair
// is the one that's nearer to the end of the bridge that we're working from.
type Pairs = [[F64; max_strength + 1]; max_strength + 1]

const no_chance: Pairs = [[0.0; max_strength + 1]; max_strength + 1]
const certain: Pairs = [[1.0; max_strength + 1]; max_strength + 1]

// For one number of coins, the chance that every stretch that reaches past a seat's span on that
// side holds them, given the span's two pleats on that side.
data Flanks { coins: Int, left: Pairs, right: Pairs }

// How the rest of the bridge looks from one seat, for each number of coins from today's up.
type Outlook { flanks: List<Flanks> }
  claim @flanks.size > 0 and @flanks[0].coins == max_load + 1 - @flanks.size >= min_load
  claim every more, later in @flanks { follows(later, @flanks[0], more) }

fn Belief.outlook(self, seat: Seat) -> Outlook {
  claim never panics
  claim terminates
  claim result.flanks[0].coins == @coins

  var flanks = List<Flanks>()
  for coins in @coins..max_load + 1 {
    invariant flanks.size == coins - @coins
    invariant if flanks.size > 0 { identical(flanks[0], @flanks(seat, @coins)) }

    proof flanks_follow(self, seat, coins)
    flanks.push(@flanks(seat, coins))
  }

  Outlook { flanks }
}

fn Belief.flanks(self, seat: Seat, coins: Load) -> Flanks {
  claim never panics
  claim terminates
  claim result.coins == coins
  claim identical(result.left, flank(self, coins, :left, seat))
  claim identical(result.right, flank(self, coins, :right, 3 - seat))

  var left = certain, right = certain
  for other in 0..seat { left = cross_span(left, @chances[other], coins, :left) }

  for other in reverse seat + 1..4 {
    invariant identical(right, flank(self, coins, :right, 4 - other))

    right = cross_span(right, @chances[other], coins, :right)
  }

  Flanks { coins, left, right }
}

type End = left | right

// Takes the chance that all holds as far as a span, and returns the same for the span after it.
fn cross_span(behind: Pairs, chances: Chances, coins: Int, from: End) -> Pairs {
  claim never panics
  claim terminates
  claim identical(
    result,
    cross_pleat(cross_pleat(carried(behind, chances, coins, from, span_count), coins), coins),
  )

  var last_two = no_chance
  for at, span in all_spans {
    invariant identical(last_two, carried(behind, chances, coins, from, at))

    (a, b, c) = match from {
      :left => (span[0], span[1], span[2])
      :right => (span[2], span[1], span[0])
    }

    if a + b + c >= coins { last_two[b][c] += behind[a][b] * chances[at] }
  }

  // Two stretches straddle the border between the spans.
  cross_pleat(cross_pleat(last_two, coins), coins)
}

fn cross_pleat(pairs: Pairs, coins: Int) -> Pairs {
  claim never panics
  claim terminates
  claim identical(result, carried(pairs, ones, coins, :left, span_count))

  var next = no_chance
  for at, [a, b, c] in all_spans {
    // This is the same sum as in `cross_span`, so the two share their lemmas.
    invariant identical(next, carried(pairs, ones, coins, :left, at))

    prove identical(pairs[a][b] * ones[at], pairs[a][b])
    if a + b + c >= coins { next[b][c] += pairs[a][b] }
  }

  next
}

fn Flanks.chance_of_holding(self, span: Span) -> F64 {
  [a, b, c] = span
  if a + b + c >= @coins { @left[a][b] * @right[c][b] } else { 0.0 }
}

// Returns none for a span that would already have given way.
fn Outlook.expected_load(self, span: Span) -> F64? {
  claim never panics
  claim terminates
  claim (result is not none) == (span.sum() >= @flanks[0].coins)
  claim if result is some(load) { F64(@flanks[0].coins) <= load <= F64(span.sum()) + 0.01 }

  today = @flanks[0]
  survived = today.chance_of_holding(span)
  proof holding_falls(today, today, 0, span)
  if survived == 0.0 { return none }

  // Each further coin adds one point, times the chance that it's held.
  var further = 0.0
  spec spare = span.sum() - today.coins
  for more in 1..@flanks.size {
    invariant is_within(further, min(more - 1, spare), survived)

    held = @flanks[more].chance_of_holding(span)
    proof holding_falls(@flanks[more], today, more, span)
    proof one_more_is_within(further, held, min(more - 1, spare), survived)
    further += held
  }

  proof average_is_within(further, survived, today.coins, span.sum())
  F64(today.coins) + further / survived
}
