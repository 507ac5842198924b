// The three rivals together: telling them what happens in a turn, and collecting their answers.
import ./market { Answer, Quote, Stake, Turn }
import ./news { News, estimate_from }
import ./rival { Rival, is_right_answer }

// By seat, with none at yours.
pub type Rivals = [Rival?; 4]

pub fn tell_quote(edit rivals: Rivals, quote: Quote) {
  claim never panics
  claim terminates
  claim have_heard(old rivals, rivals, :quoted(quote))

  for edit at_seat in rivals {
    if edit at_seat is some(rival) { rival.hear_quote(quote) }
  }
}

pub fn tell_answers(edit rivals: Rivals, turn: Turn) {
  claim never panics
  claim terminates
  claim have_heard(old rivals, rivals, :answered(turn))

  for edit at_seat in rivals {
    if edit at_seat is some(rival) { rival.hear_answers(turn) }
  }
}

pub fn collect_answers(rivals: Rivals, quote: Quote, your_answer: Answer, limit: Stake) -> Turn {
  claim never panics
  claim terminates
  claim result.quote == quote
  claim every seat, at_seat in rivals {
    if at_seat is none and seat != quote.quoter { result.answers[seat] == your_answer }
  }

  claim every seat, at_seat in rivals {
    if at_seat is some(rival) and seat != quote.quoter {
      is_right_answer(result.answers[seat], quote, rival.estimate(), rival.persona.margin, limit)
    }
  }

  var answers = [Answer.pass; 4]
  for seat, at_seat in rivals {
    if seat == quote.quoter { continue }
    answers[seat] = if at_seat is some(rival) { rival.answer(quote, limit) } else { your_answer }
  }

  Turn { quote, answers }
}

// The rest are terms for the claims, and never run.

// Says that each rival answered by the rule, on its own estimate once it had heard the quote.
pub spec fn answered_rightly(rivals: Rivals, turn: Turn, limit: Stake) -> Bool {
  every seat, at_seat in rivals {
    if at_seat is some(rival) {
      heard = rival.heard + [News.quoted(turn.quote)]
      estimate_from(heard, rival.listener) is some(estimate)
        and (seat == turn.quote.quoter
          or is_right_answer(turn.answers[seat], turn.quote, estimate, rival.persona.margin, limit))
    }
  }
}

// Says that the same rivals are in the same seats, and that each has heard one more thing.
spec fn have_heard(was: Rivals, now: Rivals, news: News) -> Bool {
  every seat in 0..4 { has_heard(was[seat], now[seat], news) }
}

spec fn has_heard(was: Rival?, now: Rival?, news: News) -> Bool {
  earlier = was else return now is none
  now is some(later)
    and later.heard == earlier.heard + [news]
    and later.persona == earlier.persona
    and later.listener == earlier.listener
    and later.coins_seen() == earlier.coins_seen()
}
