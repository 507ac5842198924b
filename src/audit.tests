// A model that settles a bridge from its printed words alone, as a suspicious player would.
import server/scenarios
import ./main { output_of, with_tool }
import ./market { Points }
import ./printout { after_collapse, cells, number, revealed_pleats }

pub fn audit(output: Str, has_pot: Bool) {
  pleats = revealed_pleats(output)
  expect pleats.size == 12
  held = List.filled_by(10, at => pleats[at..at + 3].sum()).min() else panic("no stretches")
  expect output.contains("Coin {held.to_int(:down) + 1} goes on... and the bridge COLLAPSES!")
  expect output.count("and the bridge holds.") == held.to_int(:down) - 3

  var quoter = "", profits = Map<Text, Points>()
  for line in output.lines() {
    if line.starts_with("Your quote.") { quoter = "You" }
    if line.ends_with("(p)ass?") { quoter = line.cut(' ').0 }
    for sentence in line.split_text(". ") {
      var words = sentence.words().list(), count = 1
      if words.get(2)?.to_int() is some(several) {
        count = several
        _ = words.remove(2)
      }

      [who, verb, "at", price] = words else continue
      gain = if verb.starts_with("buy") { held - number(price) } else { number(price) - held }
      profits.get_or_insert(who, 0) += gain * count
      profits.get_or_insert(quoter, 0) -= gain * count
    }
  }

  if has_pot {
    gains = cells(after_collapse(output), "pot")
    for seat, who in cells(after_collapse(output), "") {
      profits.get_or_insert(who, 0) += number(gains[seat])
    }
  }

  printed = cells(after_collapse(output), "profit").map(cell => number(cell))
  expect printed == cells(after_collapse(output), "").map(who => profits.get(who) else 0)
  expect printed.sum() == 0
}

// Bridge 652 holds 9 coins. Bram opens at 8.4 as a bluff, and Cleo at 9.6.
test "three share a pot that doesn't divide, and the profits still add up to zero" with scenarios {
  with_tool(() => {
    for (ante, row) in [(1, "-1.0 +0.4 +0.3 +0.3"), (2, "-2.0 +0.7 +0.7 +0.6")] {
      output = output_of("--ante {ante} --seed 652", "p\np\np\n8.4\n")
      expect cells(after_collapse(output), "pot").join(" ") == row
      expect output.contains("\nBram and Cleo and You share the pot of {4 * ante}.0.\n")
      audit(output, has_pot: true)
    }
  })
}
