// Why your larger trade is never weaker news: any reading of a smaller one is open to it too.
part of belief

pub proof fn readings_keep_order(
  belief: Belief,
  listener: Listener,
  turn: Turn,
  your_seat: Seat,
  fewer: Stake,
) {
  require listener.span.sum() >= belief.coins, fewer < turn.answers[your_seat].tickets()

  spec of_larger = belief.reading_of(turn, your_seat, listener)
  spec of_smaller = belief.reading_of(turn.with_stake(your_seat, fewer), your_seat, listener)
  claim is_no_weaker(
    turn.answers[your_seat],
    belief.estimate_after(of_larger, listener),
    belief.estimate_after(of_smaller, listener),
  )

  taken = of_smaller.answers[your_seat].tickets()
  prove of_smaller == turn.with_stake(your_seat, taken)
}
