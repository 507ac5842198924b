// A model that accounts for every line of a game or a match, and the tests that play against it.
import random
import server/scenarios
import ./audit { audit }
import ./belief { Belief, listener_at }
import ./bridge { Bridge, Load, Seat, Span }
import ./main { output_of, with_tool }
import ./market { Answer, Points, Price, Stake }
import ./picture
import ./pot { Ante }
import ./printout { after_collapse, cells, number, revealed_pleats }
import ./score { Score }
import ./screen

// A line that you might type, and what it means at each kind of question.
table Line   | text: Str | answer: Answer? | price: Price? {
  buy        | "b"       | :buy(1)         | none
  sell       | "sell"    | :sell(1)        | none
  buy_two    | "b 2"     | :buy(2)         | none
  sell_three | "S3"      | :sell(3)        | none
  blank      | ""        | :pass           | none
  low        | "3"       | none            | 3
  fair       | "8.4"     | none            | 8.4
  high       | "27"      | none            | 27
  nonsense   | "häh"     | none            | none
}

// Follows a game's output, and works out for itself what each line should say. It only knows what
// you may know: your pleats, what you typed, and the rivals' quotes and answers. So if a secret
// reaches the screen in any other way, the two differ.
type Onlooker {
  printed: Deque<Text>,
  typed: Deque<Line>,
  ante: Ante?,
  totals: Map<Text, Points> = Map(),  // by name, and empty until the first collapse

  // The rest start afresh on each bridge.
  names: List<Text> = [],
  you: Seat = 0,
  span: Span = [1; 3],
  limit: Stake = 1,
  quotes: List<Points> = [],  // of every finished turn
  tickets: [Int; 4] = [0; 4],
  cash: [Points; 4] = [0; 4],
}

fn Onlooker.peek(self) -> Text { @printed.first() else panic("the output ended early") }

fn Onlooker.see(edit self, lines: List<Text>) {
  for line in lines { expect @printed.pop_front() == line }
}

fn Onlooker.see_text(edit self, text: Str) { @see(text.lines().map(line => "{line}")) }

fn Onlooker.total(self, name: Str) -> Points { @totals.get(name) else panic("a total is missing") }

fn Onlooker.see_screen(edit self, coins: Load) {
  @see(["", "=== Round {coins - 2}: {coins} coins ===", ""])
  @see(picture.standing(coins, @you, @span))
  @see([picture.seat_row("", seat => @names[seat])])
  if @totals.size > 0 {
    @see([picture.seat_row("match", seat => signed(@total(@names[seat])))])
  }

  if coins > 3 {
    @see([picture.seat_row("quoted", seat => "{@quotes.last_items(4)[seat]}")])
    @see_tickets()
  }

  var belief = Belief.new()
  belief.see_bridge_hold(coins)
  worth = belief.estimate(listener_at(@you, @span))
  @see(["", "Going by your pleats and the coins alone, a ticket is worth about {worth}."])

  tickets = @tickets[@you]
  if tickets != 0 {
    profit = @cash[@you] + market.points(coins * tickets)
    stake = "If the next coin breaks it, you end on {signed(profit)}."
    trend = if tickets > 0 { "gains you {tickets}" } else { "costs you {-tickets}" }
    @see(["{stake} Each it holds {trend}."])
  }

  @see([""])
}

fn Onlooker.see_tickets(edit self) {
  @see([picture.seat_row("tickets", seat => "{plus(@tickets[seat] > 0)}{@tickets[seat]}")])
}

fn signed(points: Points) -> Text { "{plus(points > 0)}{points}" }

fn plus(is_positive: Bool) -> Str {
  if is_positive { "+" } else { "" }
}

// Returns the first line that fits the question, or none if the input ends.
fn Onlooker.reply(edit self, question: Text, advice: Str, fits: fn(Line) -> Bool) -> Line? {
  loop {
    @see([question])
    line = try @typed.pop_front()
    if fits(line) { return line }
    @see_text(advice)
  }
}

// Returns the quoted price and your answer to it, or none if the input ends.
fn Onlooker.see_quote(edit self, quoter: Seat) -> (Points, Answer)? {
  if quoter == @you {
    question = "Your quote. At what price will you trade?"
    advice = "  Type a price from 3 to 27, with at most one decimal, such as 7.5."
    line = try @reply(question, advice, typed => typed.price is not none)
    return (try line.price, :pass)
  }

  price = number(@peek().words().get(2) else panic("a quote is missing"))
  offer = "(b)uy at {price + 0.5}, (s)ell at {price - 0.5} or (p)ass?"
  var advice = "  Type b to buy, s to sell, or p or an empty line to pass."
  limit = @limit
  if limit > 1 {
    advice.add("\n  For more tickets, add a number up to {limit}, such as b 2.")
  }

  line = try @reply("{@names[quoter]} quotes {price}. {offer}", advice, typed => {
    typed.answer is some(answer) and answer.tickets() <= limit
  })

  (price, try line.answer)
}

fn answer_of(rival: Str, line: Str) -> Answer {
  deed = line.cut_text("{rival} ").1 else panic("an answer is missing")
  if deed.starts_with("passes") { return :pass }
  count = deed.words().get(1)?.to_int() else 1
  if deed.starts_with("buys") { :buy(count) } else { :sell(count) }
}

fn Onlooker.see_answers(edit self, quoter: Seat, price: Points, yours: Answer) {
  var line = " "
  for seat, name in copy @names {
    if seat == quoter { continue }
    answer = if seat == @you { yours } else { answer_of(name, @peek()) }
    expect answer.tickets() <= @limit
    if answer is :pass {
      line.add(if seat == @you { " You pass." } else { " {name} passes." })
      continue
    }

    count = answer.tickets()
    (verb, bought, paid) = if answer is :buy(_) {
      ("buy", count, price + 0.5)
    } else {
      ("sell", -count, price - 0.5)
    }

    line.add(" {name} {verb}{if seat == @you { "" } else { "s" }}")
    line.add(if count == 1 { " at {paid}." } else { " {count} at {paid}." })
    @tickets[seat] += bought
    @tickets[quoter] -= bought
    @cash[seat] -= paid * bought
    @cash[quoter] += paid * bought
  }

  @quotes.push(price)
  @see([line, ""])
}

// Returns false if the input ended during the round.
fn Onlooker.see_round(edit self, coins: Load) -> Bool {
  @see_screen(coins)
  for quoter in 0..4 {
    (price, yours) = @see_quote(quoter) else {
      @see(["  Trading is closed. The trades so far still stand.", ""])
      return false
    }

    @see_answers(quoter, price, yours)
  }

  true
}

// Only Bram's quote may come with what he really thought, which is within 1.5 of it. Returns true
// if it did.
fn Onlooker.see_past_quotes(edit self, round: Int, prices: [Points]) -> Bool {
  label = "round {round}"
  var row = prices.map(price => "{price}"), has_bluff = false
  for seat, cell in cells(@peek(), label) {
    (_, some(bracketed)) = cell.cut('(') else continue
    thought = number(bracketed.trim_suffix(")"))
    expect @names[seat] == "Bram" and 0 < (thought - prices[seat]).abs() <= 1.5
    row[seat].add(" ({thought})")
    has_bluff = true
  }

  @see([picture.seat_row(label, seat => row.get(seat) else "")])
  has_bluff
}

fn Onlooker.see_verdict(edit self, profits: [Points], prefix: Str = "") {
  line = @printed.pop_front() else panic("the verdict is missing")
  verdict = line.strip_prefix(prefix) else panic("the verdict starts wrongly")
  best = profits.max() else panic("there are four bettors")
  if best == 0 {
    expect verdict == "Everyone breaks even."
    return
  }

  (winners, rest) = verdict.cut_text(" with ")
  for seat, name in @names { expect winners.contains(name) == (profits[seat] == best) }
  yours = profits[@you]
  expect rest == if yours == best { "+{best}!" } else { "+{best}. You end on {signed(yours)}." }
}

// Returns each seat's share less its ante, and the lines that say who took the pot.
fn Onlooker.settle_pot(self, ante: Ante, held: Load) -> ([Points; 4], Text) {
  if @quotes.size < 4 {
    return ([0; 4], "Round 1 wasn't finished, so the antes go back.")
  }

  // Looks further and further from the coins held, until it meets a quote.
  var takers = List<Int>(), reach: Points = 0
  while takers.is_empty() {
    truth = market.points(held)
    takers = [0, 1, 2, 3].filter(seat => truth - reach <= @quotes[seat] <= truth + reach)
    reach += 0.1
  }

  // The pot is dealt out like cards, a tenth at a time, from the left.
  var gains = [market.points(-ante); 4]
  for tenth in 0..40 * ante { gains[takers[tenth % takers.size]] += 0.1 }

  names = takers.map(seat => @names[seat]).join(" and ")
  verb = if takers.size > 1 { "share" } else if names == "You" { "take" } else { "takes" }
  var words = "{names} {verb} the pot of {4 * ante}.0."
  if 40 * ante % takers.size != 0 {
    words.add("\nIt doesn't split evenly, so the odd tenths go to the leftmost of them.")
  }

  (gains, words)
}

fn Onlooker.see_collapse(edit self, revealed: Bridge, held: Load) {
  @see(["Coin {held + 1} goes on... and the bridge COLLAPSES!", ""])
  @see(picture.fallen(revealed))
  @see([picture.seat_row("", seat => @names[seat])])
  var round = 0, has_bluff = false
  quotes = copy @quotes
  for prices in quotes.chunks(4) {
    round += 1
    if @see_past_quotes(round, prices) { has_bluff = true }
  }

  var profits = List.filled_by(4, seat => @cash[seat] + market.points(held * @tickets[seat]))
  @see([picture.rule_row()])
  @see_tickets()
  @see([picture.seat_row("cash", seat => signed(@cash[seat]))])
  settled = @ante.map(ante => @settle_pot(ante, held))
  if settled is some((gains, _)) {
    @see([picture.seat_row("pot", seat => signed(gains[seat]))])
    for seat, gain in gains { profits[seat] += gain }
  }

  @see([picture.seat_row("profit", seat => signed(profits[seat])), ""])
  if has_bluff {
    @see(["After each bluff, in brackets, is what the rival really thought."])
  }

  @see(["It held {held} coins, so each ticket pays {held} points."])
  if settled is some((_, words)) { @see_text(words) }
  @see_verdict(profits)
  for seat, name in @names { @totals.get_or_insert(name, 0) += profits[seat] }
}

// `output` is this bridge's part. Returns false if the input ended during it.
fn Onlooker.see_bridge(edit self, output: Str, seed: Int, limit: Stake) -> Bool {
  names = cells(after_collapse(output), "")
  you = names.find("You") else panic("you have no seat")
  var revealed = Bridge { pleats: [1; 12] }, rng = random.new(seed)
  for at, pleat in revealed_pleats(output) { revealed.pleats[at] = pleat.to_int(:down) }
  expect revealed == bridge.fold(edit rng)
  self = Onlooker {
    printed: @printed,
    typed: @typed,
    ante: @ante,
    totals: @totals,
    names,
    you,
    span: revealed.span(you),
    limit,
  }

  var is_trading = true
  for coins in 3..=27 {
    is_trading = is_trading and @see_round(coins)
    if @peek().ends_with("COLLAPSES!") {
      @see_collapse(revealed, coins)
      break
    }

    @see(["Coin {coins + 1} goes on... and the bridge holds."])
  }

  audit(output, has_pot: @ante is not none)
  is_trading
}

fn Onlooker.see_standings(edit self, played: Int, bridges: Int) {
  @see(["", "Standings after {played} of {bridges} bridges:"])
  names = ["You", "Ada", "Bram", "Cleo"].sorted_by(name => -@total(name).units)
  var place = 1
  for at, name in names {
    if at > 0 and @total(name) != @total(names[at - 1]) { place = at + 1 }
    @see(["  {place}. {name}{signed(@total(name)).pad_start(14 - name.size)}"])
  }

  expect @totals.values().sum() == 0
  @see([""])
}

// Returns false if the input ended before the match did.
fn Onlooker.see_match(edit self, output: Str, seed: Int, bridges: Int) -> Bool {
  parts = output.split_text("*** Bridge ")
  for nth in 1..=bridges {
    if nth > 1 {
      question = "Press Enter for bridge {nth}, or type quit."
      reply = @reply(question, "  Type an empty line to go on, or quit.", line => line is :blank)
      if reply is none {
        @see([""])
        return false
      }
    }

    limit = min(nth, 3)
    stakes = if nth == 1 { "1 ticket" } else { "up to {limit} tickets" }
    @see(["", "*** Bridge {nth} of {bridges}: {stakes} an answer ***"])
    has_stayed = @see_bridge(parts[nth], seed + (nth - 1) * 1_000_000_000, limit)
    @see_standings(nth, bridges)
    if not has_stayed { return false }
  }

  true
}

fn ante_option(ante: Ante?) -> Text { ante.map(amount => "--ante {amount} ") else "" }

// Accounts for every line of a game or a match.
fn look_on(output: Str, seed: Int, bridges: Int, ante: Ante?, typed: [Line]) {
  var onlooker = Onlooker { printed: Deque(), typed: Deque(), ante }
  for line in output.lines() { onlooker.printed.push_back(line) }
  for line in typed { onlooker.typed.push_back(line) }
  onlooker.see_text(screen.rules(Score(bridges), ante))
  if bridges == 1 {
    _ = onlooker.see_bridge(output, seed, limit: 1)
    onlooker.see(["To play this bridge again, add {ante_option(ante)}--seed {seed}"])
  } else {
    if onlooker.see_match(output, seed, bridges) {
      onlooker.see_verdict(onlooker.names.map(name => onlooker.total(name)), "Match over. ")
    } else {
      onlooker.see(["You left the match, so nobody wins it."])
    }

    onlooker.see([
      "To play this match again, add --bridges {bridges} {ante_option(ante)}--seed {seed}",
    ])
  }

  expect onlooker.printed.is_empty()
}

fn play_and_check(
  seed: Int,
  lines: [Line],
  bridges: Int = 1,
  repeats: Int = 30,
  ante: Ante? = none,
) {
  typed = List.filled(repeats, copy lines).join([])
  args = if bridges == 1 { "--seed={seed}" } else { "--bridges {bridges} --seed={seed}" }
  with_tool(() => {
    output = output_of(ante_option(ante) + args, typed.map(line => "{line.text}\n").join(""))
    look_on(output, seed, bridges, ante, typed)
  })
}

test "a game shows only what you may know, and its profits follow from what you typed" (
  seed: Int,
  lines: List<Line>,
) with scenarios {
  play_and_check(seed, lines)
}

// Bram bluffs from the first round of bridge 7, and bridge 9002 lasts the longest.
test "no later screen gives a bluff away, or forgets the coins" with scenarios {
  play_and_check(each(7, 9002), [:buy, :fair, :blank, :high, :sell, :nonsense, :low])
}

type ShortMatch = Int where 2 <= it <= 4

test "a match shows only what you may know, and its totals follow from what you typed" (
  seed: i32,
  bridges: ShortMatch,
  lines: List<Line>,
) with scenarios {
  play_and_check(seed, lines, bridges)
}

test "every line of a match is accounted for, wherever the input ends" with scenarios {
  set_time_limit(120s)
  lines: List<Line> = [:sell_three, :buy_two, :fair, :blank, :sell]
  play_and_check(7, lines, bridges: 5, repeats: each(4, 8, 12, 16, 300))
}

test "each bridge's pot follows from its opening quotes, and counts in the profits and totals" (
  seed: i32,
  bridges: ShortMatch,
  ante: Ante,
  lines: List<Line>,
) with scenarios {
  play_and_check(seed, lines, bridges - 1, ante: ante)
}

// On bridge 7, a rival has the last quote, and on bridge 652 you do.
test "the pot is accounted for, wherever the input ends in or just after round 1" with scenarios {
  play_and_check(each(7, 652), [:fair, :blank], repeats: each(0..6), ante: 4)
}

test "the totals of a match add up to zero after three have shared a pot" with scenarios {
  play_and_check(652, [:fair, :blank], bridges: 3, repeats: 200, ante: each(1, 2))
}
