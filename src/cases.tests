// The owner's cases.
import server/scenarios
import ./main { output_of, with_tool }

const transcripts = embed "transcripts/"

fn transcript(name: Str) -> Text {
  found = transcripts.first_where(((file, _)) => file == "{name}.txt")
    else panic("a transcript is missing")
  found.1.utf8_lossy()
}

// The owner gave the exact output of each of these, which is in the transcript of the same name.
table Example          | args: Str                          | input: Str {
  lone_bridge          | "--bridges 1 --seed 7"             | "b 2\np\n9\np\ns 1\nquit\n"
  help_and_quit        | "--bridges 12 --seed 7"            | "help\np\n9\np\ns\nquit\n"
  quit_between_bridges | "--bridges 3 --seed 227900"        | "s\ns\ns\n4.7\nb\nquit\n"
  won_on_totals        | "--bridges 2 --seed 260410"        | "b\nb\nb\n3.9\n\np\ns\np\n5.2\n"
  over_the_limit       | "--bridges 2 --seed 227011"        | "p\np\np\n6.2\n\np\n9.6\np\nb 3\nb 0\np 2\nS2\n"
  three_tickets        | "--bridges 4 --seed 225150"        | "8.9\np\np\np\n5.5\np\np\np\n\np\np\n8.4\nsell 2\n\nbuy 3\n"
  pot_to_a_bluff       | "--ante 1 --seed 134"              | "p\nb 1\nb 1\n7.2\ns 1\nb 1\nb 1\n5.9\n"
  pot_to_you           | "--ante 5 --seed 172"              | "4.0\ns 1\ns 1\ns 1\n4.0\np\ns 1\ns 1\n"
  pot_for_two          | "--ante 2 --seed 191"              | "p\np\np\n4.2\nquit\n"
  pot_for_four         | "--ante 9 --seed 159"              | "help\np\n6.7\np\np\n"
  antes_back           | "--ante 3 --seed 22"               | "4\ns\np\nquit\n"
  pots_in_a_match      | "--bridges 2 --ante 4 --seed 1132" | "p\ns 1\nb 1\n5.8\n\n9.6\np\np\nb 2\n6.2\nb 1\ns 1\nb 1\n"
  one_odd_tenth        | "--ante 1 --seed 2194"             | "p\np\np\n9.5\nquit\n"
  two_odd_tenths       | "--ante 2 --seed 267"              | "8.9\np\np\np\nquit\n"
  even_for_three       | "--ante 3 --seed 394"              | "p\n9.7\np\np\nquit\n"
}

test "the words and the layout are just as the owner gave them" with scenarios {
  example = each(Example.all)
  with_tool(() => {
    expect output_of(example.args, example.input) == transcript(example.name)
  })
}

// These matches are long, so each transcript starts at the question that gets the large trade.
fn expect_ending(args: Str, input: Str, name: Str) {
  with_tool(() => {
    expected = transcript(name)
    expect output_of(args, input).last_bytes(expected.size) == expected
  })
}

test "buying 3 doesn't make Ada think less of a ticket than buying 1" with scenarios {
  input = "10\np\np\np\n".repeat(8)
    + "\np\n10\np\np\n\n"
    + "p\n10\np\np\n".repeat(7)
    + "b 3\n10\np\nquit\n"
  expect_ending("--bridges 3 --seed 2487", input, "end_after_buying_3")
}

test "selling 3 doesn't make Ada think more of a ticket than selling 1" with scenarios {
  input = "p\np\n9\np\n".repeat(4)
    + "\n"
    + "9\np\np\np\n".repeat(5)
    + "\n"
    + "9\np\np\np\n".repeat(7)
    + "9\np\ns 3\np\n9\np\nquit\n"
  expect_ending("--bridges 3 --seed 1016", input, "end_after_selling_3")
}

test "estimates of 9.9 and 9.8 count as 1 bought, for the rest of the bridge" with scenarios {
  input = "p\n9\np\np\n\n" + "p\np\np\n9\n".repeat(4) + "p\np\nb 2\n9\np\np\np\n9\np\np\np\nquit\n"
  expect_ending("--bridges 2 --seed 546", input, "end_with_2_read_as_1")
}

test "estimates of 9.5, 9.5 and 9.4 count as 2 bought" with scenarios {
  input = "p\np\n9\np\n".repeat(2)
    + "\n"
    + "p\np\n9\np\n".repeat(13)
    + "\n"
    + "9\np\np\np\n".repeat(6)
    + "9\np\nb 3\np\n9\np\np\np\n9\np\nquit\n"
  expect_ending("--bridges 3 --seed 5419", input, "end_with_3_read_as_2")
}

test "estimates of 10.0 and 10.0 count as 2 bought" with scenarios {
  input = "p\n9\np\np\n\n" + "p\np\np\n9\n".repeat(4) + "p\nb 2\np\n9\np\np\np\n9\np\np\nquit\n"
  expect_ending("--bridges 2 --seed 546", input, "end_with_2_read_as_2")
}
