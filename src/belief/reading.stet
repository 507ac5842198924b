// How a listener reads your trade of several tickets.
//
// By Bayes' rule alone, your larger trade can be weaker news, since the spans that make you keenest
// needn't be the best ones beside the listener's own. So the listener may take it as a smaller one.
part of belief

// Returns the turn as the listener takes it. Your answer counts as the number of tickets, up to
// yours, that moves the estimate furthest your way. Of equally good numbers, it's the largest.
pub fn Belief.reading_of(self, turn: Turn, listener: Listener) -> Turn {
  require listener.span.sum() >= @coins
  claim never panics
  claim terminates
  claim is_cut_from(result, turn, listener.your_seat)
  claim every stake in 1..=turn.answers[listener.your_seat].tickets() {
    is_no_weaker(
      turn.answers[listener.your_seat],
      @estimate_after(result, listener),
      @estimate_after(turn.with_stake(listener.your_seat, stake), listener),
    )
  }

  yours = turn.answers[listener.your_seat]
  if yours.tickets() <= 1 { return turn }

  var reading = turn, best = @estimate_after(turn, listener)
  for stake in reverse 1..yours.tickets() {
    invariant is_cut_from(reading, turn, listener.your_seat)
      and best == @estimate_after(reading, listener)
    invariant every tried in stake..=yours.tickets() {
      is_no_weaker(
        yours,
        best,
        @estimate_after(turn.with_stake(listener.your_seat, tried), listener),
      )
    }

    smaller = turn.with_stake(listener.your_seat, stake)
    estimate = @estimate_after(smaller, listener)
    is_better = if yours is :buy(_) { estimate > best } else { estimate < best }
    if is_better {
      reading = smaller
      best = estimate
    }
  }

  reading
}

// Says that a reading is the turn itself, or differs only in that you traded fewer tickets.
spec fn is_cut_from(reading: Turn, turn: Turn, your_seat: Seat) -> Bool {
  taken = reading.answers[your_seat].tickets()
  reading == turn
    or (1 <= taken < turn.answers[your_seat].tickets()
      and reading == turn.with_stake(your_seat, taken))
}

// Says that one estimate is at least as far as another in the direction of this trade.
spec fn is_no_weaker(trade: Answer, estimate: Price, other: Price) -> Bool {
  if trade is :buy(_) { estimate >= other } else { estimate <= other }
}

fn Belief.estimate_after(self, turn: Turn, listener: Listener) -> Price {
  require listener.span.sum() >= @coins
  claim never panics
  claim terminates

  var belief = self
  belief.hear_answers(turn, listener.doubt)
  belief.estimate(listener)
}
