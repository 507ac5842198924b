// The public record of a bridge, and what follows from it. Only claims use this module, to say
// that an estimate, a screen or a pot owes nothing to anything else.
import ./belief { Belief, Listener }
import ./bridge { Load }
import ./market { Price, Quote, Turn }

// Something that every bettor sees happen.
pub type News = quoted(Quote) | answered(Turn) | held(Load)

pub spec fn news_of(turn: Turn) -> [News] { [News.quoted(turn.quote), News.answered(turn)] }

// The belief of someone who has taken in this news, in order, and nothing else.
pub spec fn formed_by(news: [News], listener: Listener) -> Belief? {
  latest = news.last() else return Belief.new()
  earlier = try formed_by(news[..news.size - 1], listener)
  if after_hearing(earlier, latest, listener) returns some(later) { return later }
  none
}

// Returns none if the listener's own pleats couldn't have held the coins.
fn after_hearing(earlier: Belief, news: News, listener: Listener) -> Belief? {
  claim never panics
  claim terminates

  if listener.span.sum() < earlier.coins { return none }
  var belief = earlier
  match news {
    :quoted(quote) => belief.hear_quote(quote, listener.doubt)
    :answered(turn) => belief.hear_answers(earlier.reading_of(turn, listener), listener.doubt)
    :held(coins) => belief.see_bridge_hold(coins)
  }

  belief
}

// The estimate that follows from the news and one span of pleats, or none if they don't fit
// together.
pub spec fn estimate_from(news: [News], listener: Listener) -> Price? {
  formed = try formed_by(news, listener)
  if formed.coins <= listener.span.sum() { formed.estimate(listener) } else { none }
}

pub spec fn last_quoted(news: [News], seat: Int) -> Price? {
  latest = try news.last()
  if latest is :quoted(quote) and quote.quoter == seat { return quote.price }
  last_quoted(news[..news.size - 1], seat)
}

// The prices that were quoted before the first coin went on.
pub spec fn opening_prices(news: [News]) -> [Price] {
  latest = news.last() else return []
  earlier = news[..news.size - 1]
  if latest is :quoted(quote) and not has_held_a_coin(earlier) {
    opening_prices(earlier) + [quote.price]
  } else {
    opening_prices(earlier)
  }
}

pub spec fn has_held_a_coin(news: [News]) -> Bool { news.any(item => item is :held(_)) }
