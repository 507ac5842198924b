test "a buyer pays half a point over the price, and a seller gets half a point under it" {
  var ledger = Ledger.new()
  ledger.record(Turn {
    quote: Quote { quoter: 1, price: 8.2 },
    answers: [:buy(1), :pass, :sell(1), :buy(1)],
  })

  expect ledger.accounts[0] == Account { tickets: 1, cash: -8.7 }
  expect ledger.accounts[1] == Account { tickets: -1, cash: 9.7 }
  expect ledger.accounts[2] == Account { tickets: -1, cash: 7.7 }
  expect ledger.profits(11) == [2.3, -1.3, -3.3, 2.3]
}

test "the quoter honors every ticket, at the same half point from the price" {
  var ledger = Ledger.new()
  ledger.record(Turn {
    quote: Quote { quoter: 1, price: 8.2 },
    answers: [:buy(3), :pass, :sell(2), :buy(3)],
  })

  expect ledger.accounts[0] == Account { tickets: 3, cash: -26.1 }
  expect ledger.accounts[1] == Account { tickets: -4, cash: 36.8 }
  expect ledger.accounts[2] == Account { tickets: -2, cash: 15.4 }
}

test "profits are the sum of each trade's gain or loss" (turns: List<Turn>, held: Load) {
  var ledger = Ledger.new(), tenths = [0; 4]
  for turn in turns {
    ledger.record(turn)
    for seat, answer in turn.answers {
      gain = match answer {
        :buy(stake) => stake * (10 * held - turn.quote.price.units - 5)
        :sell(stake) => stake * (turn.quote.price.units - 5 - 10 * held)
        :pass => 0
      }

      tenths[seat] += gain
      tenths[turn.quote.quoter] -= gain
    }
  }

  expect ledger.profits(held).map(profit => profit.units) == tenths[..]
}
