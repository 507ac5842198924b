// These tests run the real main on a simulated machine.
import server/scenarios { becomes_true, run_command, start_command }
import ./market { Points }

fn with_tool(scene: fn()) { scenarios.run(main, autostart: false, scene) }

// On bridge 7, Ada quotes first and you quote second. It holds 6 coins.
fn play_seven(input: Str) -> Text {
  run = run_command("--seed 7", input: input)
  expect run.exit_code == 0 and run.stderr == ""
  run.stdout
}

test "a seed repeats its game, and a new game says what its seed was" with scenarios {
  with_tool(() => {
    output = run_command("").stdout
    seed = output.words().last() else panic("the game printed something")
    expect run_command("--seed {seed}").stdout == output
    expect play_seven("") != run_command("--seed 8").stdout
  })
}

test "a wrong option is refused" with scenarios {
  with_tool(() => {
    expect run_command("--seed soon").exit_code == 2
    expect run_command("--help").stdout.contains("usage")
  })
}

test "each question is printed before the game waits for its answer" with scenarios {
  with_tool(() => {
    process = start_command("--seed 7")
    expect becomes_true(1s, () => process.stdout().ends_with("or (p)ass?\n"))
    process.type_text("p\n")
    expect becomes_true(1s, () => process.stdout().ends_with("will you trade?\n"))
    process.type_text("quit\n")
    expect process.wait_for_exit(1s) == 0
  })
}

fn ending(output: Str) -> Str { output.cut_text("COLLAPSES!").1 else panic("it never fell") }

test "a mistake or a call for help doesn't cost a turn" with scenarios {
  with_tool(() => {
    fumbled = play_seven("8\nhelp\n BUY \r\n\nb\n28\n7.25\n7.5\n")
    expect fumbled.count("Type b to buy") == 1
    expect fumbled.count("Type a price from 3 to 27") == 4
    expect fumbled.count("COINS ON A PAPER BRIDGE") == 2
    expect ending(fumbled) == ending(play_seven("b\n7.5\n"))
  })
}

test "quitting doesn't escape a bad trade" with scenarios {
  with_tool(() => {
    output = play_seven("b\nquit\nb\n")
    expect output.contains("You buy at 10.5.") and output.contains("It held 6 coins")
    expect cells(ending(output), "profit")[1] == "-4.5"
    expect output == play_seven("b\n")
  })
}

// Returns the four cells of the table's row with this label.
fn cells(text: Str, label: Str) -> List<Text> {
  row = text.lines()
      .first_where(line => line.cut('|') is (before, some(_)) and before.trim() == label)
    else panic("a row is missing")
  row.split('|').list()[1..5].map(cell => "{cell.trim()}")
}

fn number(word: Str) -> Points {
  Points.read(word.trim_suffix(".")) else panic("not a number")
}

// Settles a game from its printed words alone, as a suspicious player would.
fn audit(output: Str) {
  strengths = ending(output).lines().first_where(line => line.has('[')) else panic("no strengths")
  pleats = strengths.words().map(word => number(word.trim_chars(ascii_set("[]"))))
  expect pleats.size == 12
  held = List.filled_by(10, at => pleats[at..at + 3].sum()).min() else panic("no stretches")
  expect output.contains("Coin {held.to_int(:down) + 1} goes on... and the bridge COLLAPSES!")
  expect output.count("and the bridge holds.") == held.to_int(:down) - 3

  var quoter = "", profits = Map<Text, Points>()
  for line in output.lines() {
    if line.starts_with("Your quote.") { quoter = "You" }
    if line.ends_with("(p)ass?") { quoter = line.cut(' ').0 }
    for sentence in line.split_text(". ") {
      [who, verb, "at", price] = sentence.words().list() else continue
      gain = if verb.starts_with("buy") { held - number(price) } else { number(price) - held }
      profits.get_or_insert(who, 0) += gain
      profits.get_or_insert(quoter, 0) -= gain
    }
  }

  printed = cells(ending(output), "profit").map(cell => number(cell))
  expect printed == cells(ending(output), "").map(who => profits.get(who) else 0)
  expect printed.sum() == 0
}

table Line | text: Str {
  buy      | "b"
  sell     | "sell"
  blank    | ""
  low      | "3"
  fair     | "8.4"
  high     | "27"
  nonsense | "häh"
}

test "the printed profits follow from the printed trades and strengths" (
  seed: Int,
  lines: List<Line>,
) with scenarios {
  input = lines.map(line => "{line.text}\n").join("").repeat(30)
  with_tool(() => {
    run = run_command("--seed={seed}", input: input)
    expect run.exit_code == 0
    audit(run.stdout)
  })
}
