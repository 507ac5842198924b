// The words that the player reads, apart from the advice that player.stet gives when it doesn't
// understand a reply. Each function returns whole lines.
import ./belief { Belief, Listener }
import ./bridge { Seat, min_load }
import ./collapse { Collapse, Entry }
import ./game { Game, looks_the_same }
import ./market { Points, Price, Quote, Turn, points }
import ./news { News, formed_by }
import ./picture
import ./pot { Ante, Pot }
import ./rival { Bettor }
import ./score { Score }

const bridge_rules = """
  COINS ON A PAPER BRIDGE

  The bridge has 12 pleats, each with a hidden strength from 1 to 9. Any three
  pleats in a row can carry as many coins as their strengths add up to, and the
  weakest three decide when it falls. You've inspected three pleats, and so has
  each rival. It starts with 3 coins, and another goes on after each round.

  A ticket pays one point for each coin that the bridge finally holds. In each
  round, everyone quotes a price. Each of the others may then buy a ticket from
  them for 0.5 more, or sell them one for 0.5 less. You can sell tickets that
  you don't have, and then you owe what they pay. The biggest profit wins.

  A low quote hints at weak pleats, and your rivals read your quotes too.
    Ada quotes what she thinks, and believes what she hears.
    Bram bluffs.
    Cleo is honest, but slow to believe anyone, and only trades for a clear gain.

  Type help to see this again, or quit to stop trading and watch it fall.
  """

pub fn rules(score: Score, ante: Ante?) -> Text {
  var paragraphs: List<Text> = [bridge_rules]
  if score.is_match() { paragraphs.push(match_rules(score)) }
  if ante is some(amount) { paragraphs.push(pot_rules(amount)) }
  paragraphs.join("\n\n")
}

fn match_rules(score: Score) -> Text {
  """
    This is a match of {score.bridges} bridges, and the biggest total wins. An answer may be for
    up to 2 tickets on the second bridge, and up to 3 after that: type b 2 or s 3.
    If you quit, the match ends there, and nobody wins it.
    """
}

fn pot_rules(ante: Ante) -> Text {
  """
    On each bridge, everyone puts {points(ante)} into a pot. It goes to the round 1 quote
    that's nearest to the coins finally held, and isn't counted until the collapse.
    """
}

// Until the collapse, the words don't depend on a hidden pleat, or on what a rival really thinks.
// Nor do they depend on the ante. That main prints nothing else is only tested.
pub proof fn keeps_secrets(a: Game, b: Game, score: Score, quote: Quote, turn: Turn) {
  require looks_the_same(a, b)

  claim heading(a, score) == heading(b, score)
  claim round(a, score) == round(b, score)
  claim ask_for_answer(a, quote) == ask_for_answer(b, quote)
  claim answers(a, turn) == answers(b, turn)
  claim coin_held(a) == coin_held(b)
}

pub fn heading(game: Game, score: Score) -> Text {
  stakes = if game.limit == 1 { "1 ticket" } else { "up to {game.limit} tickets" }
  "*** Bridge {score.played + 1} of {score.bridges}: {stakes} an answer ***"
}

pub fn round(game: Game, score: Score) -> List<Text> {
  var lines: List<Text> = ["", "=== Round {game.coins - min_load + 1}: {game.coins} coins ===", ""]
  lines += picture.standing(game.coins, game.your_seat, game.your_span())
  lines.push(picture.seat_row("", seat => name(game, seat)))
  if score.played > 0 {
    lines.push(picture.seat_row("match", seat => signed(score.total(game.persona_at(seat)))))
  }

  if game.coins > min_load {
    lines.push(picture.seat_row("quoted", seat => game.last_price(seat)?.text() else ""))
    lines.push(tickets_row(game))
  }

  lines + ["", hint(game)] + your_stake(game) + [""]
}

fn hint(game: Game) -> Text {
  "Going by your pleats and the coins alone, a ticket is worth about {worth_alone(game)}."
}

fn worth_alone(game: Game) -> Price {
  claim never panics

  // It's the estimate of someone who has only seen the coins. Their doubt makes no difference.
  spec you = Listener {
    seat: game.your_seat,
    span: game.your_span(),
    doubt: 1,
    your_seat: game.your_seat,
  }

  claim formed_by([News.held(game.coins)], you) is some(formed) and result == formed.estimate(you)
  claim result >= points(game.coins)

  var unswayed = Belief.new()
  unswayed.see_bridge_hold(game.coins)
  seat = game.your_seat
  unswayed.estimate(Listener { seat, span: game.your_span(), doubt: 1, your_seat: seat })
}

fn your_stake(game: Game) -> List<Text> {
  tickets = game.ledger.accounts[game.your_seat].tickets
  profit = signed(game.ledger.profits(game.coins)[game.your_seat])
  if tickets == 0 { return [] }
  trend = if tickets > 0 { "gains" } else { "costs" }
  ["If the next coin breaks it, you end on {profit}. Each it holds {trend} you {tickets.abs()}."]
}

pub fn ask_for_quote() -> Text { "Your quote. At what price will you trade?" }

pub fn ask_for_answer(game: Game, quote: Quote) -> Text {
  offer = "{name(game, quote.quoter)} quotes {quote.price}."
  "{offer} (b)uy at {quote.ask()}, (s)ell at {quote.bid()} or (p)ass?"
}

pub fn answers(game: Game, turn: Turn) -> Text {
  var line = " "
  for seat, answer in turn.answers {
    if seat == turn.quote.quoter { continue }
    is_you = seat == game.your_seat
    number = if answer.tickets() > 1 { " {answer.tickets()}" } else { "" }
    deed = match answer {
      :buy(_) => "{if is_you { "buy" } else { "buys" }}{number} at {turn.quote.ask()}"
      :sell(_) => "{if is_you { "sell" } else { "sells" }}{number} at {turn.quote.bid()}"
      :pass => if is_you { "pass" } else { "passes" }
    }

    line.add(" {name(game, seat)} {deed}.")
  }

  line
}

pub const trading_closed = "  Trading is closed. The trades so far still stand."

pub fn coin_held(game: Game) -> Text { "Coin {game.coins} goes on... and the bridge holds." }

pub fn collapse(game: Game, fall: Collapse) -> List<Text> {
  var lines: List<Text> = ["Coin {fall.held + 1} goes on... and the bridge COLLAPSES!", ""]
  lines += picture.fallen(fall.bridge)
  lines.push(picture.seat_row("", seat => name(game, seat)))
  lines += quote_rows(fall.diary)
  lines.push(picture.rule_row())
  lines.push(tickets_row(game))
  lines.push(picture.seat_row("cash", seat => signed(game.ledger.accounts[seat].cash)))
  if fall.pot is some(paid) {
    lines.push(picture.seat_row("pot", seat => signed(paid.gains[seat])))
  }

  lines.push(picture.seat_row("profit", seat => signed(fall.profits[seat])))
  lines.push("")
  if fall.diary.any(is_bluff) {
    lines.push("After each bluff, in brackets, is what the rival really thought.")
  }

  lines.push("It held {fall.held} coins, so each ticket pays {fall.held} points.")
  if fall.pot is some(paid) {
    lines.push(pot_takers(fall.seating, paid))
    if paid.has_odd_tenths() {
      lines.push("It doesn't split evenly, so the odd tenths go to the leftmost of them.")
    }
  }

  lines + [verdict(fall.seating, fall.profits)]
}

fn pot_takers(seating: [Bettor; 4], paid: Pot) -> Text {
  var takers = List<Bettor>()
  for seat, bettor in seating {
    if paid.is_taker[seat] { takers.push(bettor) }
  }

  if takers.is_empty() { return "Round 1 wasn't finished, so the antes go back." }
  verb = if takers.size > 1 { "share" } else if takers[0] is none { "take" } else { "takes" }
  "{takers.map(title).join(" and ")} {verb} the pot of {paid.size}."
}

fn is_bluff(entry: Entry) -> Bool { entry.estimate is some(truth) and truth != entry.quote.price }

// The last round is short if the player left during it.
fn quote_rows(diary: [Entry]) -> List<Text> {
  var rows = List<Text>()
  for entries in diary.chunks(4) {
    rows.push(picture.seat_row("round {rows.size + 1}", seat => {
      entry = entries.get(seat) else return ""
      if is_bluff(entry) and entry.estimate is some(truth) {
        "{entry.quote.price} ({truth})"
      } else {
        "{entry.quote.price}"
      }
    }))
  }

  rows
}

pub fn standings(score: Score) -> List<Text> {
  rows = score.standings().map(row => {
    "  {row.place}. {title(row.bettor).pad_end(4)} {signed(row.total).pad_start(9)}"
  })

  ["", "Standings after {score.played} of {score.bridges} bridges:"] + rows + [""]
}

pub fn ask_to_go_on(score: Score) -> Text {
  "Press Enter for bridge {score.played + 1}, or type quit."
}

pub const match_left = "You left the match, so nobody wins it."

pub fn match_over(score: Score) -> Text {
  rows = score.standings()
  "Match over. {verdict(rows.map(row => row.bettor), rows.map(row => row.total))}"
}

pub fn how_to_replay(score: Score, ante: Ante?, seed: Int) -> Text {
  ante_option = if ante is some(amount) { "--ante {amount} " } else { "" }
  if score.is_match() {
    "To play this match again, add --bridges {score.bridges} {ante_option}--seed {seed}"
  } else {
    "To play this bridge again, add {ante_option}--seed {seed}"
  }
}

// Those who tie are named in the order given.
fn verdict(bettors: [Bettor], profits: [Points]) -> Text {
  best = profits.max() else panic("there are four bettors")
  if best == 0 { return "Everyone breaks even." }

  var winners = List<Text>()
  for at, bettor in bettors {
    if profits[at] == best { winners.push(title(bettor)) }
  }

  yours = profits[bettors.find(none) else panic("you are one of the bettors")]
  verb = if winners.size > 1 { "tie" } else if yours == best { "win" } else { "wins" }
  headline = "{winners.join(" and ")} {verb} with {signed(best)}"
  if yours == best { "{headline}!" } else { "{headline}. You end on {signed(yours)}." }
}

fn tickets_row(game: Game) -> Text {
  picture.seat_row("tickets", seat => {
    tickets = game.ledger.accounts[seat].tickets
    if tickets > 0 { "+{tickets}" } else { "{tickets}" }
  })
}

fn name(game: Game, seat: Seat) -> Text { title(game.persona_at(seat)) }
fn title(bettor: Bettor) -> Text { bettor?.title else "You" }

fn signed(points: Points) -> Text {
  if points > 0 { "+{points}" } else { "{points}" }
}
