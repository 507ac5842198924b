// Why your larger trade is never weaker news: any reading of a smaller one is open to it too.
part of belief

pub proof fn readings_keep_order(belief: Belief, listener: Listener, turn: Turn, fewer: Stake) {
  require listener.span.sum() >= belief.coins, fewer < turn.answers[listener.your_seat].tickets()

  spec of_larger = belief.reading_of(turn, listener)
  spec of_smaller = belief.reading_of(turn.with_stake(listener.your_seat, fewer), listener)
  claim is_no_weaker(
    turn.answers[listener.your_seat],
    belief.estimate_after(of_larger, listener),
    belief.estimate_after(of_smaller, listener),
  )

  taken = of_smaller.answers[listener.your_seat].tickets()
  prove of_smaller == turn.with_stake(listener.your_seat, taken)
}
