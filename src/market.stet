// Quotes, the trades that they lead to, and everyone's accounts.
import ./bridge { Load, Seat, max_load, min_load }

pub type Points = Decimal(1)

// A price is something that a ticket could turn out to pay.
pub type Price = Points where points(min_load) <= it <= points(max_load)

pub fn points(coins: Int) -> Points { Points.units(10 * coins) }

// The quoter offers each other bettor tickets at the ask, and offers to buy them at the bid.
pub data Quote { quoter: Seat, price: Price }

pub fn Quote.bid(self) -> Points { @price - 0.5 }
pub fn Quote.ask(self) -> Points { @price + 0.5 }

pub const max_stake = 3

// The number of tickets in one trade.
pub type Stake = Int where 1 <= it <= max_stake

pub type Answer = buy(Stake) | sell(Stake) | pass

pub fn Answer.tickets(self) -> Int {
  match self {
    :buy(stake) | :sell(stake) => stake
    :pass => 0
  }
}

// A quote, and each seat's answer to it.
pub data Turn { quote: Quote, answers: [Answer; 4] } where answers[quote.quoter] == :pass

// Returns the same turn, but with this seat's trade, if it made one, for that many tickets.
pub fn Turn.with_stake(self, seat: Seat, stake: Stake) -> Turn {
  var answers = @answers
  answers[seat] = match answers[seat] {
    :buy(_) => :buy(stake)
    :sell(_) => :sell(stake)
    :pass => :pass
  }

  Turn { quote: @quote, answers }
}

// Both start at zero. A bettor may sell tickets that they don't have, and then owes the payout.
pub data Account { tickets: Int = 0, cash: Points = 0 }

pub type Ledger { pub readonly accounts: [Account; 4] }
  // Tickets and points only ever change hands.
  claim @accounts.sum(account => account.tickets) == 0
  claim @accounts.sum(account => account.cash.units) == 0

pub fn Ledger.new() -> Ledger {
  claim every account in result.accounts { account.tickets == 0 and account.cash == 0 }

  Ledger { accounts: [Account {}; 4] }
}

// Everyone quotes once for each number of coins that the strongest bridge holds.
pub const max_turns = 4 * (max_load - min_load + 1)

// Says that no account is larger than that many turns could make it. In one turn, a bettor trades
// at most nine tickets, for at most 27.5 each.
pub spec fn Ledger.is_within(self, turns: Int) -> Bool {
  every account in @accounts {
    account.tickets.abs() <= 9 * turns and account.cash.units.abs() <= 9 * 275 * turns
  }
}

// Says that an account changed by just what its owner's answer asked for.
spec fn is_filled(was: Account, now: Account, answer: Answer, price: Price) -> Bool {
  match answer {
    :buy(stake) => now.tickets == was.tickets + stake
      and now.cash.units == was.cash.units - stake * (price.units + 5)
    :sell(stake) => now.tickets == was.tickets - stake
      and now.cash.units == was.cash.units + stake * (price.units - 5)
    :pass => now == was
  }
}

// This leaves out the quoter, who must have taken the other side, since the totals stay at zero.
pub spec fn is_recorded(was: Ledger, now: Ledger, turn: Turn) -> Bool {
  every seat in 0..4 {
    if seat != turn.quote.quoter {
      is_filled(was.accounts[seat], now.accounts[seat], turn.answers[seat], turn.quote.price)
    }
  }
}

// The quoter's account is covered too, since the totals stay at zero.
pub proof fn grows_slowly(was: Ledger, now: Ledger, turn: Turn, turns: Int) {
  require is_recorded(was, now, turn), was.is_within(turns), 0 <= turns <= max_turns
  claim now.is_within(turns + 1)
}

pub fn Ledger.record(edit self, turn: Turn) {
  claim is_recorded(old self, self, turn)

  quote = turn.quote
  for seat, answer in turn.answers {
    match answer {
      :buy(stake) => @transfer(stake, buyer: seat, seller: quote.quoter, price: quote.ask())
      :sell(stake) => @transfer(stake, buyer: quote.quoter, seller: seat, price: quote.bid())
      :pass => {}
    }
  }
}

fn Ledger.transfer(edit self, stake: Stake, buyer: Seat, seller: Seat, price: Points) {
  @accounts[buyer].tickets += stake
  @accounts[buyer].cash -= price * stake
  @accounts[seller].tickets -= stake
  @accounts[seller].cash += price * stake
}

// Returns each seat's profit, once it's known how many coins the bridge held.
pub fn Ledger.profits(self, held: Load) -> List<Points> {
  proved require @is_within(max_turns)
  claim never panics

  // A ticket pays one point for each coin.
  claim result.size == 4
  claim every seat, account in @accounts {
    result[seat].units == account.cash.units + 10 * held * account.tickets
  }

  // Profits and losses add up to exactly zero.
  claim result.sum(profit => profit.units) == 0

  @accounts.map(account => account.cash + points(held) * account.tickets)
}
