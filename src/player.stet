// Asks the player questions, a line at a time.
import io
import ./bridge { max_load, min_load }
import ./market { Answer, Points, Price }
import ./screen

// These return none if the player quits, or the input ends.

pub fn ask_price(edit input: io.Reader, question: Str) -> Price? {
  advice = "Type a price from {min_load} to {max_load}, with at most one decimal, such as 7.5."
  ask(edit input, question, advice, parse_price)
}

pub fn ask_answer(edit input: io.Reader, question: Str) -> Answer? {
  ask(
    edit input,
    question,
    "Type b to buy, s to sell, or p or an empty line to pass.",
    parse_answer,
  )
}

fn ask<T: Owned>(edit input: io.Reader, question: Str, advice: Str, parse: fn(Str) -> T?) -> T? {
  loop {
    Console.print(question)
    line = try input.read_line()
    reply = line.trim().utf8_lossy().lower_ascii()
    match reply {
      "quit" | "q" => return none
      "help" | "h" | "?" => Console.print("\n{screen.rules}\n")
      else => {
        if parse(reply) is some(value) { return value }
        Console.print("  {advice}")
      }
    }
  }
}

fn parse_price(reply: Str) -> Price? { Price.of(try Points.read(reply)) }

fn parse_answer(reply: Str) -> Answer? {
  // Only these words make a trade.
  claim (result is some(:buy(1))) == (reply == "b" or reply == "buy")
  claim (result is some(:sell(1))) == (reply == "s" or reply == "sell")
  claim (result is some(:pass)) == (reply == "p" or reply == "pass" or reply == "")

  match reply {
    "buy" | "b" => :buy(1)
    "sell" | "s" => :sell(1)
    "pass" | "p" | "" => :pass
    else => none
  }
}

test "a price is read exactly, or refused" {
  expect parse_price("3") == 3
  expect parse_price("7.50") == 7.5
  expect parse_price("27.0") == 27
  expect parse_price(each("", "b", "2.9", "27.1", "-8", "7.25", "7 8", "1e99", "9".repeat(40)))
    is none
}
