// Tests of the options and the replies, which run the real main on a simulated machine.
import server/scenarios { becomes_true, run_command, start_command }
import ./printout { after_collapse, cells }

pub fn with_tool(scene: fn()) { scenarios.run(main, autostart: false, scene) }

// Runs a game that has to end well, and returns what it printed.
pub fn output_of(args: Str, input: Str = "") -> Text {
  run = run_command(args, input: input)
  expect run.exit_code == 0 and run.stderr == ""
  run.stdout
}

// Expects a command line to be refused, in words that name the option at fault.
fn expect_refused(args: Str, option: Str) {
  run = run_command(args)
  expect run.exit_code == 2 and run.stdout == "" and run.stderr.contains(option)
}

// On bridge 7, Ada quotes first and you quote second. It holds 6 coins.
fn play_seven(input: Str) -> Text { output_of("--seed 7", input) }

const readme: [u8] = embed "../README.md"

test "the example in README.md runs as shown" with scenarios {
  with_tool(() => {
    printed = play_seven("p\n9\np\ns\nquit\n").lines()[19..].join("\n")
    expect readme.contains(`printf 'p\n9\np\ns\nquit\n' | tmp/main --seed 7 | tail -n +20`)
    expect readme.contains("```\n{printed}\n```")
  })
}

test "a seed repeats its game, and a new game says what its seed was" with scenarios {
  with_tool(() => {
    output = output_of("")
    seed = output.words().last() else panic("the game printed something")
    expect output_of("--seed {seed}") == output
    expect play_seven("") != output_of("--seed 8")
  })
}

test "each new game has a seed of its own" with scenarios {
  with_tool(() => {
    expect Set.of(List.filled_by(5, _ => output_of(""))).size == 5
  })
}

// A fair draw leaves out some digit at some place less than once in a million tries.
test "a new game's seed has 18 digits that could each be anything" with scenarios {
  args = each("", "--bridges 2")
  with_tool(() => {
    var digits = Set<(Int, Int)>()
    for _ in 0..200 {
      seed = output_of(args).words().last()?.to_int() else panic("the seed comes last")
      expect 0 <= seed <= 999_999_999_999_999_999
      for place in 0..18 { digits.add((place, seed / 10.pow(place) % 10)) }
    }

    expect digits.size == 18 * 10
  })
}

test "a wrong option is refused" with scenarios {
  with_tool(() => {
    expect_refused("--seed soon", "--seed")
    expect run_command("--help").stdout.contains("usage")
  })
}

test "a match has 1 to 12 bridges" with scenarios {
  with_tool(() => {
    for bridges in ["0", "13", "-1", "2.5", "many"] {
      expect_refused("--bridges={bridges}", "--bridges")
      expect_refused("--bridges {bridges}", "--bridges")
    }
  })
}

test "an ante is a whole number from 1 to 9" with scenarios {
  with_tool(() => {
    for ante in [" 0", " 10", "=-1", " 2.5", " 1.0", " some", "=", ""] {
      expect_refused("--ante{ante}", "--ante")
    }
  })
}

test "a seed is refused just when its last bridge would be out of range" with scenarios {
  with_tool(() => {
    expect_refused("--bridges 2 --seed 9223372035854775808", "--seed")
    _ = output_of("--bridges 2 --seed 9223372035854775807")
    _ = output_of("--seed 9223372036854775807")
  })
}

test "a match is won on the totals, unless you leave it, even at the last question" with scenarios {
  with_tool(() => {
    moves = "b\nb\nb\n3.9\n\np\ns\np\n"
    finished = output_of("--bridges 2 --seed 260410", "{moves}5.2\n")
    expect finished.contains("Match over. Ada wins with +5.4. You end on +2.0.")
    left = output_of("--bridges 2 --seed 260410", "{moves}quit\n")
    expect left.contains("Standings after 2 of 2") and left.contains("You left the match")
    expect not left.contains("Match over.")
  })
}

// This plays out the first of three bridges.
fn after_first_bridge(input: Str) -> Text {
  output_of("--bridges 3 --seed 227900", "s\ns\ns\n4.7\n{input}")
}

test "between bridges, help and quit work, and only an empty line goes on" with scenarios {
  with_tool(() => {
    question = "Press Enter for bridge 2, or type quit."
    expect after_first_bridge("help\n")
      .contains("{question}\n\n{screen.rules(Score(3), none)}\n\n{question}")
    expect after_first_bridge("Q\n\n") == after_first_bridge("")
    expect not after_first_bridge("p\n8\n").contains("*** Bridge 2")
    expect after_first_bridge(" \r\n").contains("*** Bridge 2")
  })
}

test "help between bridges ends with the pot too" with scenarios {
  with_tool(() => {
    output = output_of("--bridges 3 --ante 2 --seed 227900", "s\ns\ns\n4.7\nhelp\n")
    expect output.contains("{screen.rules(Score(3), 2)}\n\nPress Enter for bridge 2")
  })
}

test "a new match says what its seed was, on its last line alone" with scenarios {
  with_tool(() => {
    input = "\n8\n".repeat(200)
    output = output_of("--bridges 2", input)
    seed = output.words().last() else panic("the game printed something")
    expect output.contains("Match over.") and output.count(seed) == 1
    expect output_of("--bridges 2 --seed {seed}", input) == output
  })
}

test "each question is printed before the game waits for its answer" with scenarios {
  with_tool(() => {
    process = start_command("--seed 7")
    expect becomes_true(1s, () => process.stdout().ends_with("or (p)ass?\n"))
    process.type_text("p\n")
    expect becomes_true(1s, () => process.stdout().ends_with("will you trade?\n"))
    process.type_text("quit\n")
    expect process.wait_for_exit(1s) == 0
  })
}

test "a mistake or a call for help doesn't cost a turn" with scenarios {
  with_tool(() => {
    fumbled = play_seven("8\nhelp\n BUY \r\n\nb\n28\n7.25\n7.5\n")
    expect fumbled.count("Type b to buy") == 1
    expect fumbled.count("Type a price from 3 to 27") == 4
    expect fumbled.count("COINS ON A PAPER BRIDGE") == 2
    expect after_collapse(fumbled) == after_collapse(play_seven("b\n7.5\n"))
  })
}

test "on a lone bridge, b 1 and s 1 are understood, and b 2 isn't" with scenarios {
  with_tool(() => {
    expect play_seven("b 1\n9\nS1\n") == play_seven("b\n9\ns\n")
    expect play_seven("b 2\n") == play_seven("what\n")
  })
}

test "quitting doesn't escape a bad trade" with scenarios {
  with_tool(() => {
    output = play_seven("b\nquit\nb\n")
    expect output.contains("You buy at 10.5.") and output.contains("It held 6 coins")
    expect cells(after_collapse(output), "profit")[1] == "-4.5"
    expect output == play_seven("b\n")
  })
}

test "quit and help have short forms, at either kind of question" with scenarios {
  before = each("", "b\n")
  with_tool(() => {
    expect play_seven("{before}q\n8\nb\n") == play_seven(before)
    expect play_seven("{before}h\n?\n") == play_seven("{before}help\nhelp\n")
  })
}

test "the collapse shows up Bram's bluff" with scenarios {
  with_tool(() => {
    expect cells(play_seven("p\n9\np\ns\n"), "round 1") == ["10.0", "9.0", "6.0 (5.5)", "7.9"]
  })
}
