// These tests run the real main on a simulated machine.
import random
import server/scenarios { becomes_true, run_command, start_command }
import ./belief { Belief }
import ./bridge { Bridge, Load, Seat, Span }
import ./market { Answer, Points, Price, Stake }
import ./picture

fn with_tool(scene: fn()) { scenarios.run(main, autostart: false, scene) }

// On bridge 7, Ada quotes first and you quote second. It holds 6 coins.
fn play_seven(input: Str) -> Text {
  run = run_command("--seed 7", input: input)
  expect run.exit_code == 0 and run.stderr == ""
  run.stdout
}

const transcripts = embed "transcripts/"

fn transcript(name: Str) -> Text {
  found = transcripts.first_where(((file, _)) => file == "{name}.txt")
    else panic("a transcript is missing")
  found.1.utf8_lossy()
}

// The owner gave the exact output of each of these, which is in the transcript of the same name.
table Example          | args: Str                          | input: Str {
  lone_bridge          | "--bridges 1 --seed 7"             | "b 2\np\n9\np\ns 1\nquit\n"
  help_and_quit        | "--bridges 12 --seed 7"            | "help\np\n9\np\ns\nquit\n"
  quit_between_bridges | "--bridges 3 --seed 227900"        | "s\ns\ns\n4.7\nb\nquit\n"
  won_on_totals        | "--bridges 2 --seed 260410"        | "b\nb\nb\n3.9\n\np\ns\np\n5.2\n"
  over_the_limit       | "--bridges 2 --seed 227011"        | "p\np\np\n6.2\n\np\n9.6\np\nb 3\nb 0\np 2\nS2\n"
  three_tickets        | "--bridges 4 --seed 225150"        | "8.9\np\np\np\n5.5\np\np\np\n\np\np\n8.4\nsell 2\n\nbuy 3\n"
  pot_to_a_bluff       | "--ante 1 --seed 134"              | "p\nb 1\nb 1\n7.2\ns 1\nb 1\nb 1\n5.9\n"
  pot_to_you           | "--ante 5 --seed 172"              | "4.0\ns 1\ns 1\ns 1\n4.0\np\ns 1\ns 1\n"
  pot_for_two          | "--ante 2 --seed 191"              | "p\np\np\n4.2\nquit\n"
  pot_for_four         | "--ante 9 --seed 159"              | "help\np\n6.7\np\np\n"
  antes_back           | "--ante 3 --seed 22"               | "4\ns\np\nquit\n"
  pots_in_a_match      | "--bridges 2 --ante 4 --seed 1132" | "p\ns 1\nb 1\n5.8\n\n9.6\np\np\nb 2\n6.2\nb 1\ns 1\nb 1\n"
  one_odd_tenth        | "--ante 1 --seed 2194"             | "p\np\np\n9.5\nquit\n"
  two_odd_tenths       | "--ante 2 --seed 267"              | "8.9\np\np\np\nquit\n"
  even_for_three       | "--ante 3 --seed 394"              | "p\n9.7\np\np\nquit\n"
}

test "the words and the layout are just as the owner gave them" with scenarios {
  example = each(Example.all)
  with_tool(() => {
    run = run_command(example.args, input: example.input)
    expect run.exit_code == 0 and run.stderr == ""
    expect run.stdout == transcript(example.name)
  })
}

// These matches are long, so each transcript starts at the question that gets the large trade.
fn expect_ending(args: Str, input: Str, name: Str) {
  with_tool(() => {
    run = run_command(args, input: input)
    expected = transcript(name)
    expect run.exit_code == 0 and run.stderr == ""
    expect run.stdout.last_bytes(expected.size) == expected
  })
}

test "buying 3 doesn't make Ada think less of a ticket than buying 1" with scenarios {
  input = "10\np\np\np\n".repeat(8)
    + "\np\n10\np\np\n\n"
    + "p\n10\np\np\n".repeat(7)
    + "b 3\n10\np\nquit\n"
  expect_ending("--bridges 3 --seed 2487", input, "end_after_buying_3")
}

test "selling 3 doesn't make Ada think more of a ticket than selling 1" with scenarios {
  input = "p\np\n9\np\n".repeat(4)
    + "\n"
    + "9\np\np\np\n".repeat(5)
    + "\n"
    + "9\np\np\np\n".repeat(7)
    + "9\np\ns 3\np\n9\np\nquit\n"
  expect_ending("--bridges 3 --seed 1016", input, "end_after_selling_3")
}

test "estimates of 9.9 and 9.8 count as 1 bought, for the rest of the bridge" with scenarios {
  input = "p\n9\np\np\n\n" + "p\np\np\n9\n".repeat(4) + "p\np\nb 2\n9\np\np\np\n9\np\np\np\nquit\n"
  expect_ending("--bridges 2 --seed 546", input, "end_with_2_read_as_1")
}

test "estimates of 9.5, 9.5 and 9.4 count as 2 bought" with scenarios {
  input = "p\np\n9\np\n".repeat(2)
    + "\n"
    + "p\np\n9\np\n".repeat(13)
    + "\n"
    + "9\np\np\np\n".repeat(6)
    + "9\np\nb 3\np\n9\np\np\np\n9\np\nquit\n"
  expect_ending("--bridges 3 --seed 5419", input, "end_with_3_read_as_2")
}

test "estimates of 10.0 and 10.0 count as 2 bought" with scenarios {
  input = "p\n9\np\np\n\n" + "p\np\np\n9\n".repeat(4) + "p\nb 2\np\n9\np\np\np\n9\np\np\nquit\n"
  expect_ending("--bridges 2 --seed 546", input, "end_with_2_read_as_2")
}

test "a seed repeats its game, and a new game says what its seed was" with scenarios {
  with_tool(() => {
    output = run_command("").stdout
    seed = output.words().last() else panic("the game printed something")
    expect run_command("--seed {seed}").stdout == output
    expect play_seven("") != run_command("--seed 8").stdout
  })
}

test "each new game has a seed of its own" with scenarios {
  with_tool(() => {
    expect Set.of(List.filled_by(5, _ => run_command("").stdout)).size == 5
  })
}

// A fair draw leaves out some digit at some place less than once in a million tries.
test "a new game's seed has 18 digits that could each be anything" with scenarios {
  args = each("", "--bridges 2")
  with_tool(() => {
    var digits = Set<(Int, Int)>()
    for _ in 0..200 {
      seed = run_command(args).stdout.words().last()?.to_int() else panic("the seed comes last")
      expect 0 <= seed <= 999_999_999_999_999_999
      for place in 0..18 { digits.add((place, seed / 10.pow(place) % 10)) }
    }

    expect digits.size == 18 * 10
  })
}

test "a wrong option is refused" with scenarios {
  with_tool(() => {
    expect run_command("--seed soon").exit_code == 2
    expect run_command("--help").stdout.contains("usage")
  })
}

test "a match has 1 to 12 bridges" with scenarios {
  with_tool(() => {
    for bridges in ["0", "13", "-1", "2.5", "many"] {
      run = run_command("--bridges={bridges}")
      expect run.exit_code == 2 and run.stdout == "" and run.stderr.contains("--bridges")
    }
  })
}

test "an ante is a whole number from 1 to 9" with scenarios {
  with_tool(() => {
    for ante in [" 0", " 10", "=-1", " 2.5", " 1.0", " some", "=", ""] {
      run = run_command("--ante{ante}")
      expect run.exit_code == 2 and run.stdout == "" and run.stderr.contains("--ante")
    }
  })
}

test "a seed is refused just when its last bridge would be out of range" with scenarios {
  with_tool(() => {
    run = run_command("--bridges 2 --seed 9223372035854775808")
    expect run.exit_code == 2 and run.stdout == "" and run.stderr.contains("--seed")
    expect run_command("--bridges 2 --seed 9223372035854775807").exit_code == 0
    expect run_command("--seed 9223372036854775807").exit_code == 0
  })
}

test "a match is won on the totals, unless you leave it, even at the last question" with scenarios {
  with_tool(() => {
    moves = "b\nb\nb\n3.9\n\np\ns\np\n"
    finished = run_command("--bridges 2 --seed 260410", input: "{moves}5.2\n").stdout
    expect finished.contains("Match over. Ada wins with +5.4. You end on +2.0.")
    left = run_command("--bridges 2 --seed 260410", input: "{moves}quit\n").stdout
    expect left.contains("Standings after 2 of 2") and left.contains("You left the match")
    expect not left.contains("Match over.")
  })
}

// This plays out the first of three bridges.
fn after_first_bridge(input: Str) -> Text {
  run_command("--bridges 3 --seed 227900", input: "s\ns\ns\n4.7\n{input}").stdout
}

test "between bridges, help and quit work, and only an empty line goes on" with scenarios {
  with_tool(() => {
    question = "Press Enter for bridge 2, or type quit."
    expect after_first_bridge("help\n")
      .contains("{question}\n\n{screen.rules(Score(3), none)}\n\n{question}")
    expect after_first_bridge("Q\n\n") == after_first_bridge("")
    expect not after_first_bridge("p\n8\n").contains("*** Bridge 2")
    expect after_first_bridge(" \r\n").contains("*** Bridge 2")
  })
}

test "help between bridges ends with the pot too" with scenarios {
  with_tool(() => {
    output = run_command("--bridges 3 --ante 2 --seed 227900", input: "s\ns\ns\n4.7\nhelp\n").stdout
    expect output.contains("{screen.rules(Score(3), 2)}\n\nPress Enter for bridge 2")
  })
}

test "a new match says what its seed was, on its last line alone" with scenarios {
  with_tool(() => {
    input = "\n8\n".repeat(200)
    output = run_command("--bridges 2", input: input).stdout
    seed = output.words().last() else panic("the game printed something")
    expect output.contains("Match over.") and output.count(seed) == 1
    expect run_command("--bridges 2 --seed {seed}", input: input).stdout == output
  })
}

test "each question is printed before the game waits for its answer" with scenarios {
  with_tool(() => {
    process = start_command("--seed 7")
    expect becomes_true(1s, () => process.stdout().ends_with("or (p)ass?\n"))
    process.type_text("p\n")
    expect becomes_true(1s, () => process.stdout().ends_with("will you trade?\n"))
    process.type_text("quit\n")
    expect process.wait_for_exit(1s) == 0
  })
}

fn ending(output: Str) -> Str { output.cut_text("COLLAPSES!").1 else panic("it never fell") }

test "a mistake or a call for help doesn't cost a turn" with scenarios {
  with_tool(() => {
    fumbled = play_seven("8\nhelp\n BUY \r\n\nb\n28\n7.25\n7.5\n")
    expect fumbled.count("Type b to buy") == 1
    expect fumbled.count("Type a price from 3 to 27") == 4
    expect fumbled.count("COINS ON A PAPER BRIDGE") == 2
    expect ending(fumbled) == ending(play_seven("b\n7.5\n"))
  })
}

test "on a lone bridge, b 1 and s 1 are understood, and b 2 isn't" with scenarios {
  with_tool(() => {
    expect play_seven("b 1\n9\nS1\n") == play_seven("b\n9\ns\n")
    expect play_seven("b 2\n") == play_seven("what\n")
  })
}

test "quitting doesn't escape a bad trade" with scenarios {
  with_tool(() => {
    output = play_seven("b\nquit\nb\n")
    expect output.contains("You buy at 10.5.") and output.contains("It held 6 coins")
    expect cells(ending(output), "profit")[1] == "-4.5"
    expect output == play_seven("b\n")
  })
}

test "quit and help have short forms, at either kind of question" with scenarios {
  before = each("", "b\n")
  with_tool(() => {
    expect play_seven("{before}q\n8\nb\n") == play_seven(before)
    expect play_seven("{before}h\n?\n") == play_seven("{before}help\nhelp\n")
  })
}

test "the collapse shows up Bram's bluff" with scenarios {
  with_tool(() => {
    expect cells(play_seven("p\n9\np\ns\n"), "round 1") == ["10.0", "9.0", "6.0 (5.5)", "7.9"]
  })
}

// Returns the four cells of the table's row with this label.
fn cells(text: Str, label: Str) -> List<Text> {
  row = text.lines()
      .first_where(line => line.cut('|') is (before, some(_)) and before.trim() == label)
    else panic("a row is missing")
  row.split('|').list()[1..5].map(cell => "{cell.trim()}")
}

fn number(word: Str) -> Points {
  Points.read(word.trim_suffix(".")) else panic("not a number")
}

fn revealed_pleats(output: Str) -> List<Points> {
  strengths = ending(output).lines().first_where(line => line.has('[')) else panic("no strengths")
  strengths.words().map(word => number(word.trim_chars(ascii_set("[]"))))
}

// Settles a game from its printed words alone, as a suspicious player would.
fn audit(output: Str, has_pot: Bool) {
  pleats = revealed_pleats(output)
  expect pleats.size == 12
  held = List.filled_by(10, at => pleats[at..at + 3].sum()).min() else panic("no stretches")
  expect output.contains("Coin {held.to_int(:down) + 1} goes on... and the bridge COLLAPSES!")
  expect output.count("and the bridge holds.") == held.to_int(:down) - 3

  var quoter = "", profits = Map<Text, Points>()
  for line in output.lines() {
    if line.starts_with("Your quote.") { quoter = "You" }
    if line.ends_with("(p)ass?") { quoter = line.cut(' ').0 }
    for sentence in line.split_text(". ") {
      var words = sentence.words().list(), count = 1
      if words.get(2)?.to_int() is some(several) {
        count = several
        _ = words.remove(2)
      }

      [who, verb, "at", price] = words else continue
      gain = if verb.starts_with("buy") { held - number(price) } else { number(price) - held }
      profits.get_or_insert(who, 0) += gain * count
      profits.get_or_insert(quoter, 0) -= gain * count
    }
  }

  if has_pot {
    gains = cells(ending(output), "pot")
    for seat, who in cells(ending(output), "") {
      profits.get_or_insert(who, 0) += number(gains[seat])
    }
  }

  printed = cells(ending(output), "profit").map(cell => number(cell))
  expect printed == cells(ending(output), "").map(who => profits.get(who) else 0)
  expect printed.sum() == 0
}

// A line that you might type, and what it means at each kind of question.
table Line   | text: Str | answer: Answer? | price: Price? {
  buy        | "b"       | :buy(1)         | none
  sell       | "sell"    | :sell(1)        | none
  buy_two    | "b 2"     | :buy(2)         | none
  sell_three | "S3"      | :sell(3)        | none
  blank      | ""        | :pass           | none
  low        | "3"       | none            | 3
  fair       | "8.4"     | none            | 8.4
  high       | "27"      | none            | 27
  nonsense   | "häh"     | none            | none
}

// Follows a game's output, and works out for itself what each line should say. It only knows what
// you may know: your pleats, what you typed, and the rivals' quotes and answers. So if a secret
// reaches the screen in any other way, the two differ.
type Onlooker {
  printed: Deque<Text>,
  typed: Deque<Line>,
  ante: Ante?,
  totals: Map<Text, Points> = Map(),  // by name, and empty until the first collapse

  // The rest start afresh on each bridge.
  names: List<Text> = [],
  you: Seat = 0,
  span: Span = [1; 3],
  limit: Stake = 1,
  quotes: List<Points> = [],  // of every finished turn
  tickets: [Int; 4] = [0; 4],
  cash: [Points; 4] = [0; 4],
}

fn Onlooker.peek(self) -> Text { @printed.first() else panic("the output ended early") }

fn Onlooker.see(edit self, lines: List<Text>) {
  for line in lines { expect @printed.pop_front() == line }
}

fn Onlooker.see_text(edit self, text: Str) { @see(text.lines().map(line => "{line}")) }

fn Onlooker.total(self, name: Str) -> Points { @totals.get(name) else panic("a total is missing") }

fn Onlooker.see_screen(edit self, coins: Load) {
  @see(["", "=== Round {coins - 2}: {coins} coins ===", ""])
  @see(picture.standing(coins, @you, @span))
  @see([picture.seat_row("", seat => @names[seat])])
  if @totals.size > 0 {
    @see([picture.seat_row("match", seat => signed(@total(@names[seat])))])
  }

  if coins > 3 {
    @see([picture.seat_row("quoted", seat => "{@quotes.last_items(4)[seat]}")])
    @see_tickets()
  }

  var belief = Belief.new()
  belief.see_bridge_hold(coins)
  worth = belief.estimate(@you, @span)
  @see(["", "Going by your pleats and the coins alone, a ticket is worth about {worth}."])

  tickets = @tickets[@you]
  if tickets != 0 {
    profit = @cash[@you] + market.points(coins * tickets)
    stake = "If the next coin breaks it, you end on {signed(profit)}."
    trend = if tickets > 0 { "gains you {tickets}" } else { "costs you {-tickets}" }
    @see(["{stake} Each it holds {trend}."])
  }

  @see([""])
}

fn Onlooker.see_tickets(edit self) {
  @see([picture.seat_row("tickets", seat => "{plus(@tickets[seat] > 0)}{@tickets[seat]}")])
}

fn signed(points: Points) -> Text { "{plus(points > 0)}{points}" }

fn plus(is_positive: Bool) -> Str {
  if is_positive { "+" } else { "" }
}

// Returns the first line that fits the question, or none if the input ends.
fn Onlooker.reply(edit self, question: Text, advice: Str, fits: fn(Line) -> Bool) -> Line? {
  loop {
    @see([question])
    line = try @typed.pop_front()
    if fits(line) { return line }
    @see_text(advice)
  }
}

// Returns the quoted price and your answer to it, or none if the input ends.
fn Onlooker.see_quote(edit self, quoter: Seat) -> (Points, Answer)? {
  if quoter == @you {
    question = "Your quote. At what price will you trade?"
    advice = "  Type a price from 3 to 27, with at most one decimal, such as 7.5."
    line = try @reply(question, advice, typed => typed.price is not none)
    return (try line.price, :pass)
  }

  price = number(@peek().words().get(2) else panic("a quote is missing"))
  offer = "(b)uy at {price + 0.5}, (s)ell at {price - 0.5} or (p)ass?"
  var advice = "  Type b to buy, s to sell, or p or an empty line to pass."
  limit = @limit
  if limit > 1 {
    advice.add("\n  For more tickets, add a number up to {limit}, such as b 2.")
  }

  line = try @reply("{@names[quoter]} quotes {price}. {offer}", advice, typed => {
    typed.answer is some(answer) and answer.tickets() <= limit
  })

  (price, try line.answer)
}

fn answer_of(rival: Str, line: Str) -> Answer {
  deed = line.cut_text("{rival} ").1 else panic("an answer is missing")
  if deed.starts_with("passes") { return :pass }
  count = deed.words().get(1)?.to_int() else 1
  if deed.starts_with("buys") { :buy(count) } else { :sell(count) }
}

fn Onlooker.see_answers(edit self, quoter: Seat, price: Points, yours: Answer) {
  var line = " "
  for seat, name in copy @names {
    if seat == quoter { continue }
    answer = if seat == @you { yours } else { answer_of(name, @peek()) }
    expect answer.tickets() <= @limit
    if answer is :pass {
      line.add(if seat == @you { " You pass." } else { " {name} passes." })
      continue
    }

    count = answer.tickets()
    (verb, bought, paid) = if answer is :buy(_) {
      ("buy", count, price + 0.5)
    } else {
      ("sell", -count, price - 0.5)
    }

    line.add(" {name} {verb}{if seat == @you { "" } else { "s" }}")
    line.add(if count == 1 { " at {paid}." } else { " {count} at {paid}." })
    @tickets[seat] += bought
    @tickets[quoter] -= bought
    @cash[seat] -= paid * bought
    @cash[quoter] += paid * bought
  }

  @quotes.push(price)
  @see([line, ""])
}

// Returns false if the input ended during the round.
fn Onlooker.see_round(edit self, coins: Load) -> Bool {
  @see_screen(coins)
  for quoter in 0..4 {
    (price, yours) = @see_quote(quoter) else {
      @see(["  Trading is closed. The trades so far still stand.", ""])
      return false
    }

    @see_answers(quoter, price, yours)
  }

  true
}

// Only Bram's quote may come with what he really thought, which is within 1.5 of it. Returns true
// if it did.
fn Onlooker.see_past_quotes(edit self, round: Int, prices: [Points]) -> Bool {
  label = "round {round}"
  var row = prices.map(price => "{price}"), has_bluff = false
  for seat, cell in cells(@peek(), label) {
    (_, some(bracketed)) = cell.cut('(') else continue
    thought = number(bracketed.trim_suffix(")"))
    expect @names[seat] == "Bram" and 0 < (thought - prices[seat]).abs() <= 1.5
    row[seat].add(" ({thought})")
    has_bluff = true
  }

  @see([picture.seat_row(label, seat => row.get(seat) else "")])
  has_bluff
}

fn Onlooker.see_verdict(edit self, profits: [Points], prefix: Str = "") {
  line = @printed.pop_front() else panic("the verdict is missing")
  verdict = line.strip_prefix(prefix) else panic("the verdict starts wrongly")
  best = profits.max() else panic("there are four bettors")
  if best == 0 {
    expect verdict == "Everyone breaks even."
    return
  }

  (winners, rest) = verdict.cut_text(" with ")
  for seat, name in @names { expect winners.contains(name) == (profits[seat] == best) }
  yours = profits[@you]
  expect rest == if yours == best { "+{best}!" } else { "+{best}. You end on {signed(yours)}." }
}

// Returns each seat's share less its ante, and the lines that say who took the pot.
fn Onlooker.settle_pot(self, ante: Ante, held: Load) -> ([Points; 4], Text) {
  if @quotes.size < 4 {
    return ([0; 4], "Round 1 wasn't finished, so the antes go back.")
  }

  // Looks further and further from the coins held, until it meets a quote.
  var takers = List<Int>(), reach: Points = 0
  while takers.is_empty() {
    truth = market.points(held)
    takers = [0, 1, 2, 3].filter(seat => truth - reach <= @quotes[seat] <= truth + reach)
    reach += 0.1
  }

  // The pot is dealt out like cards, a tenth at a time, from the left.
  var gains = [market.points(-ante); 4]
  for tenth in 0..40 * ante { gains[takers[tenth % takers.size]] += 0.1 }

  names = takers.map(seat => @names[seat]).join(" and ")
  verb = if takers.size > 1 { "share" } else if names == "You" { "take" } else { "takes" }
  var words = "{names} {verb} the pot of {4 * ante}.0."
  if 40 * ante % takers.size != 0 {
    words.add("\nIt doesn't split evenly, so the odd tenths go to the leftmost of them.")
  }

  (gains, words)
}

fn Onlooker.see_collapse(edit self, revealed: Bridge, held: Load) {
  @see(["Coin {held + 1} goes on... and the bridge COLLAPSES!", ""])
  @see(picture.fallen(revealed))
  @see([picture.seat_row("", seat => @names[seat])])
  var round = 0, has_bluff = false
  quotes = copy @quotes
  for prices in quotes.chunks(4) {
    round += 1
    if @see_past_quotes(round, prices) { has_bluff = true }
  }

  var profits = List.filled_by(4, seat => @cash[seat] + market.points(held * @tickets[seat]))
  @see([picture.rule_row()])
  @see_tickets()
  @see([picture.seat_row("cash", seat => signed(@cash[seat]))])
  settled = @ante.map(ante => @settle_pot(ante, held))
  if settled is some((gains, _)) {
    @see([picture.seat_row("pot", seat => signed(gains[seat]))])
    for seat, gain in gains { profits[seat] += gain }
  }

  @see([picture.seat_row("profit", seat => signed(profits[seat])), ""])
  if has_bluff {
    @see(["After each bluff, in brackets, is what the rival really thought."])
  }

  @see(["It held {held} coins, so each ticket pays {held} points."])
  if settled is some((_, words)) { @see_text(words) }
  @see_verdict(profits)
  for seat, name in @names { @totals.get_or_insert(name, 0) += profits[seat] }
}

// `output` is this bridge's part. Returns false if the input ended during it.
fn Onlooker.see_bridge(edit self, output: Str, seed: Int, limit: Stake) -> Bool {
  names = cells(ending(output), "")
  you = names.find("You") else panic("you have no seat")
  var revealed = Bridge { pleats: [1; 12] }, rng = random.new(seed)
  for at, pleat in revealed_pleats(output) { revealed.pleats[at] = pleat.to_int(:down) }
  expect revealed == bridge.fold(edit rng)
  self = Onlooker {
    printed: @printed,
    typed: @typed,
    ante: @ante,
    totals: @totals,
    names,
    you,
    span: revealed.span(you),
    limit,
  }

  var is_trading = true
  for coins in 3..=27 {
    is_trading = is_trading and @see_round(coins)
    if @peek().ends_with("COLLAPSES!") {
      @see_collapse(revealed, coins)
      break
    }

    @see(["Coin {coins + 1} goes on... and the bridge holds."])
  }

  audit(output, has_pot: @ante is not none)
  is_trading
}

fn Onlooker.see_standings(edit self, played: Int, bridges: Int) {
  @see(["", "Standings after {played} of {bridges} bridges:"])
  names = ["You", "Ada", "Bram", "Cleo"].sorted_by(name => -@total(name).units)
  var place = 1
  for at, name in names {
    if at > 0 and @total(name) != @total(names[at - 1]) { place = at + 1 }
    @see(["  {place}. {name}{signed(@total(name)).pad_start(14 - name.size)}"])
  }

  expect @totals.values().sum() == 0
  @see([""])
}

// Returns false if the input ended before the match did.
fn Onlooker.see_match(edit self, output: Str, seed: Int, bridges: Int) -> Bool {
  parts = output.split_text("*** Bridge ")
  for nth in 1..=bridges {
    if nth > 1 {
      question = "Press Enter for bridge {nth}, or type quit."
      reply = @reply(question, "  Type an empty line to go on, or quit.", line => line is :blank)
      if reply is none {
        @see([""])
        return false
      }
    }

    limit = min(nth, 3)
    stakes = if nth == 1 { "1 ticket" } else { "up to {limit} tickets" }
    @see(["", "*** Bridge {nth} of {bridges}: {stakes} an answer ***"])
    has_stayed = @see_bridge(parts[nth], seed + (nth - 1) * 1_000_000_000, limit)
    @see_standings(nth, bridges)
    if not has_stayed { return false }
  }

  true
}

fn ante_option(ante: Ante?) -> Text { ante.map(amount => "--ante {amount} ") else "" }

// Accounts for every line of a game or a match.
fn look_on(output: Str, seed: Int, bridges: Int, ante: Ante?, typed: [Line]) {
  var onlooker = Onlooker { printed: Deque(), typed: Deque(), ante }
  for line in output.lines() { onlooker.printed.push_back(line) }
  for line in typed { onlooker.typed.push_back(line) }
  onlooker.see_text(screen.rules(Score(bridges), ante))
  if bridges == 1 {
    _ = onlooker.see_bridge(output, seed, limit: 1)
    onlooker.see(["To play this bridge again, add {ante_option(ante)}--seed {seed}"])
  } else {
    if onlooker.see_match(output, seed, bridges) {
      onlooker.see_verdict(onlooker.names.map(name => onlooker.total(name)), "Match over. ")
    } else {
      onlooker.see(["You left the match, so nobody wins it."])
    }

    onlooker.see([
      "To play this match again, add --bridges {bridges} {ante_option(ante)}--seed {seed}",
    ])
  }

  expect onlooker.printed.is_empty()
}

fn play_and_check(
  seed: Int,
  lines: [Line],
  bridges: Int = 1,
  repeats: Int = 30,
  ante: Ante? = none,
) {
  typed = List.filled(repeats, copy lines).join([])
  args = if bridges == 1 { "--seed={seed}" } else { "--bridges {bridges} --seed={seed}" }
  with_tool(() => {
    run = run_command(ante_option(ante) + args, input: typed.map(line => "{line.text}\n").join(""))
    expect run.exit_code == 0 and run.stderr == ""
    look_on(run.stdout, seed, bridges, ante, typed)
  })
}

test "a game shows only what you may know, and its profits follow from what you typed" (
  seed: Int,
  lines: List<Line>,
) with scenarios {
  play_and_check(seed, lines)
}

// Bram bluffs from the first round of bridge 7, and bridge 9002 lasts the longest.
test "no later screen gives a bluff away, or forgets the coins" with scenarios {
  play_and_check(each(7, 9002), [:buy, :fair, :blank, :high, :sell, :nonsense, :low])
}

type ShortMatch = Int where 2 <= it <= 4

test "a match shows only what you may know, and its totals follow from what you typed" (
  seed: i32,
  bridges: ShortMatch,
  lines: List<Line>,
) with scenarios {
  play_and_check(seed, lines, bridges)
}

test "every line of a match is accounted for, wherever the input ends" with scenarios {
  set_time_limit(120s)
  lines: List<Line> = [:sell_three, :buy_two, :fair, :blank, :sell]
  play_and_check(7, lines, bridges: 5, repeats: each(4, 8, 12, 16, 300))
}

test "each bridge's pot follows from its opening quotes, and counts in the profits and totals" (
  seed: i32,
  bridges: ShortMatch,
  ante: Ante,
  lines: List<Line>,
) with scenarios {
  play_and_check(seed, lines, bridges - 1, ante: ante)
}

// On bridge 7, a rival has the last quote, and on bridge 652 you do.
test "the pot is accounted for, wherever the input ends in or just after round 1" with scenarios {
  play_and_check(each(7, 652), [:fair, :blank], repeats: each(0..6), ante: 4)
}

// Bridge 652 holds 9 coins. Bram opens at 8.4 as a bluff, and Cleo at 9.6.
test "three share a pot that doesn't divide, and the profits still add up to zero" with scenarios {
  with_tool(() => {
    for (ante, row) in [(1, "-1.0 +0.4 +0.3 +0.3"), (2, "-2.0 +0.7 +0.7 +0.6")] {
      output = run_command("--ante {ante} --seed 652", input: "p\np\np\n8.4\n").stdout
      expect cells(ending(output), "pot").join(" ") == row
      expect output.contains("\nBram and Cleo and You share the pot of {4 * ante}.0.\n")
      audit(output, has_pot: true)
    }
  })
}

test "the totals of a match add up to zero after three have shared a pot" with scenarios {
  play_and_check(652, [:fair, :blank], bridges: 3, repeats: 200, ante: each(1, 2))
}
