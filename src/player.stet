// Asks the player questions, a line at a time.
import io
import ./bridge { max_load, min_load }
import ./market { Answer, Points, Price, Stake, max_stake }

// Each question returns none if the player quits, or the input ends. Help prints `rules`.
pub type Player { input: io.Reader, rules: Text }

pub fn Player.new(take input: io.Reader, take rules: Text) -> Player { Player { input, rules } }

pub fn Player.ask_price(edit self, question: Str) -> Price? {
  advice = "Type a price from {min_load} to {max_load}, with at most one decimal, such as 7.5."
  @ask(question, advice, parse_price)
}

pub fn Player.ask_answer(edit self, question: Str, limit: Stake) -> Answer? {
  claim if succeeds and result is some(answer) { answer.tickets() <= limit }

  var advice = "Type b to buy, s to sell, or p or an empty line to pass."
  if limit > 1 {
    advice.add("\n  For more tickets, add a number up to {limit}, such as b 2.")
  }

  @ask(question, advice, reply => parse_answer(reply, limit))
}

pub data Ready {}

pub fn Player.ask_to_go_on(edit self, question: Str) -> Ready? {
  advice = "Type an empty line to go on, or quit."
  @ask(question, advice, parse_ready)
}

fn Player.ask<T: Owned>(edit self, question: Str, advice: Str, parse: fn(Str) -> T?) -> T? {
  loop {
    Console.print(question)
    line = try @input.read_line()
    reply = line.trim().utf8_lossy().lower_ascii()
    match reply {
      "quit" | "q" => return none
      "help" | "h" | "?" => Console.print("\n{@rules}\n")
      else => {
        if parse(reply) is some(value) { return value }
        Console.print("  {advice}")
      }
    }
  }
}

fn parse_ready(reply: Str) -> Ready? {
  if reply == "" { Ready {} } else { none }
}

fn parse_price(reply: Str) -> Price? { Price.of(try Points.read(reply)) }

fn parse_answer(reply: Str, limit: Stake) -> Answer? {
  // Only these words make a trade, and it's for just the number that follows them.
  claim every stake in 1..=max_stake {
    (result == Answer.buy(stake))
      == (stake <= limit and (asks_for(reply, "b", stake) or asks_for(reply, "buy", stake)))
  }

  claim every stake in 1..=max_stake {
    (result == Answer.sell(stake))
      == (stake <= limit and (asks_for(reply, "s", stake) or asks_for(reply, "sell", stake)))
  }

  claim (result is some(:pass)) == (reply == "p" or reply == "pass" or reply == "")

  if reply is "pass" | "p" | "" { return :pass }
  (word, stake) = split_stake(reply)
  if stake > limit { return none }
  match word {
    "buy" | "b" => :buy(stake)
    "sell" | "s" => :sell(stake)
    else => none
  }
}

// Says that the reply is this word and then this number, which may be left out if it's 1.
spec fn asks_for(reply: Str, word: Str, stake: Int) -> Bool {
  digit = if stake == 1 { "1" } else if stake == 2 { "2" } else { "3" }
  (stake == 1 and reply == word)
    or (reply.strip_suffix(digit) is some(rest) and rest.trim_end() == word)
}

// Any other number is left on the word, which then isn't understood.
fn split_stake(reply: Str) -> (Str, Stake) {
  for at, digit in ["1", "2", "3"] {
    if reply.strip_suffix(digit) is some(word) { return (word.trim_end(), at + 1) }
  }

  (reply, 1)
}

test "a price is read exactly, or refused" {
  expect parse_price("3") == 3
  expect parse_price("7.50") == 7.5
  expect parse_price("27.0") == 27
  expect parse_price(each("", "b", "2.9", "27.1", "-8", "7.25", "7 8", "1e99", "9".repeat(40)))
    is none
}

test parse_answer {
  "b", 3        => :buy(1)
  "s 1", 1      => :sell(1)
  "b 2", 2      => :buy(2)
  "s2", 3       => :sell(2)
  "sell 3", 3   => :sell(3)
  "buy \t 3", 3 => :buy(3)
  "", 3         => :pass
  "b 2", 1      => none
  "s 3", 2      => none
}

test "a number of tickets is read exactly, or refused" {
  number = each("0", "4", "12", "02", "+2", "-1", "2.0", "1 2", "two", "²", "1".repeat(40))
  expect parse_answer("{each("b", "b ", "sell ")}{number}", 3) is none
  expect parse_answer(each("p 1", "p2", "pass 3", "1", "2", "2 b"), 3) is none
}
