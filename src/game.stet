// The order of play. A game keeps its bridge and its rivals private, so the code that talks to the
// player can't show a hidden pleat until the collapse hands them over.
part proofs/game

import random
import ./belief
import ./bridge { Bridge, Load, Seat, Span, min_load }
import ./collapse { Collapse, Entry, is_settled, openings }
import ./market { Answer, Ledger, Price, Quote, Stake, Turn, is_recorded }
import ./news { News, has_held_a_coin, last_quoted, news_of, opening_prices }
import ./pot { Ante }
import ./rival { Bettor, Persona, Rival }
import ./rivals { Rivals, answered_rightly, collect_answers, tell_answers, tell_quote }

pub type Stage = your_quote | your_answer(Quote) | round_over

pub type Game {
  bridge: Bridge,
  rivals: Rivals,
  diary: List<Entry> = [],
  pub readonly your_seat: Seat,
  pub readonly limit: Stake,  // the most tickets in one answer
  pub readonly ante: Ante?,
  pub readonly coins: Load,
  pub readonly ledger: Ledger,
  pub readonly stage: Stage,
  pub readonly news: ProofOnly<List<News>> = proof_only([]),
}
  // The pleats, and so the breaking load, are fixed before trading starts.
  claim every method { @bridge == old @bridge }
  claim every method {
    @your_seat == old @your_seat and @limit == old @limit and @ante == old @ante
  }

  // Nobody changes seats.
  claim every method {
    every seat in 0..4 { @rivals[seat]?.persona == (old @rivals)[seat]?.persona }
  }

  // Tickets and points only move in a turn.
  claim every pub method except [quote, answer] { @ledger == old @ledger }

  // No coin comes off, and none goes on during a turn.
  claim every pub method except [add_coin] { @coins == old @coins }

  // The bridge never holds more than its breaking load.
  claim @coins <= @bridge.breaking_load()

  // Each of the other seats has a rival, who was shown that seat's pleats and knows where you sit.
  claim every seat, at_seat in @rivals {
    if at_seat is some(rival) {
      seat != @your_seat
        and rival.listener.seat == seat
        and rival.listener.span == @bridge.span(seat)
        and rival.listener.your_seat == @your_seat
    } else {
      seat == @your_seat
    }
  }

  // Every rival has heard all the news, and nothing else. Only a turn or a coin is news.
  claim every at_seat in @rivals {
    if at_seat is some(rival) { rival.heard == @news and rival.coins_seen() == @coins }
  }

  claim every pub method except [quote, answer] {
    @news == old @news or @news == old @news + [News.held(@coins)]
  }

  // The diary's last quote for a seat is the last one that everybody heard from it.
  claim every seat in 0..4 { last_in(@diary, seat) == last_quoted(@news, seat) }

  // The pot is settled on the prices that everybody heard before the first coin went on. Each seat
  // has its own, and a quote that's still open isn't among them.
  claim openings(@diary) == opening_prices(@news) and openings(@diary).size <= 4
  claim has_held_a_coin(@news) == (@coins > min_load)
  claim if @coins == min_load { openings(@diary).size == @turns_this_round() }

  // A round has at most four turns, so the accounts stay far too small to overflow.
  claim @diary.size <= 4 * (@coins - min_load) + @turns_this_round()
  claim @ledger.is_within(@diary.size)

  // The quote that you're asked about is the rival's own.
  claim if @stage is :your_answer(quote) { quote.quoter != @your_seat }
  claim if @stage is :your_answer(quote) {
    @rivals[quote.quoter] is some(rival) and quote == rival.quote()
  }

// The rivals sit in the order of `personas`.
pub fn Game.new(
  folded: Bridge,
  your_seat: Seat,
  personas: [Persona; 3],
  bluff_seed: u64,
  limit: Stake = 1,
  ante: Ante? = none,
) -> Game {
  claim never panics
  claim terminates
  claim result.bridge == folded and result.coins == min_load and result.ledger == Ledger.new()
  claim result.turns_this_round() == 0 and result.limit == limit and result.ante == ante

  // So no rival has heard anything yet.
  claim result.news == []

  var rivals: Rivals = [none, none, none, none], rng = random.new(bluff_seed)
  for at, persona in personas {
    seat = if at < your_seat { at } else { at + 1 }
    rivals[seat] = Rival(persona, seat, folded.span(seat), your_seat, rng.next())
  }

  stage = turn_of(0, rivals)
  Game {
    bridge: folded,
    rivals,
    your_seat,
    limit,
    ante,
    coins: min_load,
    ledger: Ledger.new(),
    stage,
  }
}

// In each round, everyone quotes once, from left to right.
fn turn_of(seat: Seat, rivals: Rivals) -> Stage {
  if rivals[seat] is some(rival) { :your_answer(rival.quote()) } else { :your_quote }
}

pub fn Game.your_span(self) -> Span { @bridge.span(@your_seat) }

pub fn Game.persona_at(self, seat: Seat) -> Bettor { @rivals[seat]?.persona }

pub fn Game.last_price(self, seat: Seat) -> Price? {
  // It's the price that was quoted in public, and never what the rival thought.
  claim result == last_quoted(@news, seat)

  @diary.last_where(entry => entry.quote.quoter == seat)?.quote.price
}

pub fn Game.quote(edit self, price: Price) -> Turn {
  require @stage is :your_quote
  claim never panics
  claim terminates
  claim result.quote == Quote { quoter: @your_seat, price }
  claim is_recorded(old @ledger, @ledger, result)
  claim answered_rightly(old @rivals, result, @limit)
  claim every given in result.answers { given.tickets() <= @limit }
  claim @news == old @news + news_of(result)
  claim @turns_this_round() == old @turns_this_round() + 1

  @trade(Quote { quoter: @your_seat, price }, your_answer: :pass)
}

pub fn Game.answer(edit self, answer: Answer) -> Turn {
  require @stage is :your_answer(_)
  proved require answer.tickets() <= @limit
  claim never panics
  claim terminates
  claim old @stage == :your_answer(result.quote) and result.answers[@your_seat] == answer
  claim is_recorded(old @ledger, @ledger, result)
  claim answered_rightly(old @rivals, result, @limit)
  claim every given in result.answers { given.tickets() <= @limit }
  claim @news == old @news + news_of(result)
  claim @turns_this_round() == old @turns_this_round() + 1

  :your_answer(quote) = @stage else panic("the caller checked the stage")
  @trade(quote, answer)
}

fn Game.trade(edit self, quote: Quote, your_answer: Answer) -> Turn {
  proved require quote.quoter == @turns_this_round(), your_answer.tickets() <= @limit
  require quote.quoter != @your_seat or your_answer == :pass
  claim never panics
  claim terminates
  claim result.quote == quote and result.answers[@your_seat] == your_answer
  claim is_recorded(old @ledger, @ledger, result)
  claim answered_rightly(old @rivals, result, @limit)
  claim every given in result.answers { given.tickets() <= @limit }
  claim @news == old @news + news_of(result)
  claim @turns_this_round() == old @turns_this_round() + 1

  // The answers go into the accounts as they were given.
  claim before Ledger.record(_, recorded) {
    last collect_answers returned given and given == recorded
  }

  @diary.push(Entry { coins: @coins, quote, estimate: @rivals[quote.quoter]?.estimate() })
  tell_quote(edit @rivals, quote)
  turn = collect_answers(@rivals, quote, your_answer, @limit)
  @ledger.record(turn)
  proof market.grows_slowly(old @ledger, @ledger, turn, old @diary.size)
  tell_answers(edit @rivals, turn)
  @news = proof_only(@news + news_of(turn))
  @stage = if quote.quoter < 3 { turn_of(quote.quoter + 1, @rivals) } else { :round_over }
  turn
}

// Puts another coin on, and starts a round if the bridge holds it. To leave a game early, call
// this until it returns the collapse.
pub fn Game.add_coin(edit self) -> Collapse? {
  claim never panics
  claim terminates

  // The bridge falls under the first coin over its breaking load, which doesn't count as held.
  claim (result is not none) == (old @coins == @bridge.breaking_load())
  claim @coins == if result is none { old @coins + 1 } else { old @coins }
  claim if result is none { @turns_this_round() == 0 }
  claim @news == if result is none { old @news + [News.held(@coins)] } else { old @news }
  claim if result is some(fall) {
    fall.bridge == @bridge
      and fall.held == @bridge.breaking_load()
      and (every seat in 0..4 { fall.seating[seat] == @persona_at(seat) })
      and is_settled(fall, @ledger, @ante, opening_prices(@news))
  }

  if @coins == @bridge.breaking_load() {
    seating = [@persona_at(0), @persona_at(1), @persona_at(2), @persona_at(3)]
    return collapse.settle(@bridge, seating, @ledger, @ante, @diary)
  }

  @coins += 1

  // Each rival's span is one of the stretches, so it holds the new coin too.
  prove every seat in 0..4 { @coins <= @bridge.span(seat).sum() } by { cases seat }
  @news = proof_only(@news + [News.held(@coins)])
  for edit at_seat in @rivals {
    if edit at_seat is some(rival) { rival.see_bridge_hold(@coins) }
  }

  @stage = turn_of(0, @rivals)
  none
}

// The rest are terms for the claims, and never run.

// Until the round is over, this is also the seat whose quote it is.
pub spec fn Game.turns_this_round(self) -> Int {
  match @stage {
    :your_quote => @your_seat
    :your_answer(quote) => quote.quoter
    :round_over => 4
  }
}

spec fn last_in(diary: [Entry], seat: Int) -> Price? {
  diary.last_where(entry => entry.quote.quoter == seat)?.quote.price
}

// Says that two games differ only in what you aren't meant to know, or in their antes.
pub spec fn looks_the_same(a: Game, b: Game) -> Bool {
  a.your_seat == b.your_seat
    and a.bridge.span(a.your_seat) == b.bridge.span(b.your_seat)
    and a.limit == b.limit
    and a.coins == b.coins
    and a.ledger == b.ledger
    and a.news == b.news
    and every seat in 0..4 { a.rivals[seat]?.persona == b.rivals[seat]?.persona }
}
