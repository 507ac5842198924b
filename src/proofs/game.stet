// A rule that compares two ways of playing a game. Nothing calls this function: it's only here to
// be proved. It isn't a lemma because a lemma's claim can't make a move, which edits the game.
part of game

// Just after the answers to a quote, no rival's estimate is lower than if you'd bought fewer
// tickets, or higher than if you'd sold fewer. This plays both answers and compares them.
pub fn larger_trade_is_no_weaker(game: Game, seat: Seat, answer: Answer, fewer: Stake) -> Bool {
  require game.stage is :your_answer(_), seat != game.your_seat
  require fewer < answer.tickets() <= game.limit
  claim result

  var larger = game, smaller = game
  turn = larger.answer(answer)
  _ = smaller.answer(if answer is :buy(_) { :buy(fewer) } else { :sell(fewer) })
  (some(one), some(other)) = (larger.rivals[seat], smaller.rivals[seat]) else return false

  // The rivals answer the same in both games, so the news differs only in your number of tickets.
  spec earlier = game.news + [News.quoted(turn.quote)]
  prove smaller.news == earlier + [News.answered(turn.with_stake(game.your_seat, fewer))]
  proof {
    if news.formed_by(earlier, one.listener) is some(formed) {
      belief.readings_keep_order(formed, one.listener, turn, fewer)
    }
  }

  if answer is :buy(_) {
    one.estimate() >= other.estimate()
  } else {
    one.estimate() <= other.estimate()
  }
}
