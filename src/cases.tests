// The games whose exact output the owner gave. Each is in the transcript of the same name.
import server/scenarios
import ./main { output_of, with_tool }

const transcripts = embed "transcripts/"

fn transcript(name: Str) -> Text {
  found = transcripts.first_where(((file, _)) => file == "{name}.txt")
    else panic("a transcript is missing")
  found.1.utf8_lossy()
}

table Example          | args: Str                                         | input: Str {
  lone_bridge          | "--bridges 1 --seed 7"                            | "b 2\np\n9\np\ns 1\nquit\n"
  help_and_quit        | "--bridges 12 --seed 7"                           | "help\np\n9\np\ns\nquit\n"
  quit_between_bridges | "--bridges 3 --seed 227900"                       | "s\ns\ns\n4.7\nb\nquit\n"
  won_on_totals        | "--bridges 2 --seed 260410"                       | "b\nb\nb\n3.9\n\np\ns\np\n5.2\n"
  over_the_limit       | "--bridges 2 --seed 227011"                       | "p\np\np\n6.2\n\np\n9.6\np\nb 3\nb 0\np 2\nS2\n"
  three_tickets        | "--bridges 4 --seed 225150"                       | "8.9\np\np\np\n5.5\np\np\np\n\np\np\n8.4\nsell 2\n\nbuy 3\n"
  pot_to_a_bluff       | "--ante 1 --seed 134"                             | "p\nb 1\nb 1\n7.2\ns 1\nb 1\nb 1\n5.9\n"
  pot_to_you           | "--ante 5 --seed 172"                             | "4.0\ns 1\ns 1\ns 1\n4.0\np\ns 1\ns 1\n"
  pot_for_two          | "--ante 2 --seed 191"                             | "p\np\np\n4.2\nquit\n"
  pot_for_four         | "--ante 9 --seed 159"                             | "help\np\n6.7\np\np\n"
  antes_back           | "--ante 3 --seed 22"                              | "4\ns\np\nquit\n"
  pots_in_a_match      | "--bridges 2 --ante 4 --seed 1132"                | "p\ns 1\nb 1\n5.8\n\n9.6\np\np\nb 2\n6.2\nb 1\ns 1\nb 1\n"
  one_odd_tenth        | "--ante 1 --seed 2194"                            | "p\np\np\n9.5\nquit\n"
  two_odd_tenths       | "--ante 2 --seed 267"                             | "8.9\np\np\np\nquit\n"
  even_for_three       | "--ante 3 --seed 394"                             | "p\n9.7\np\np\nquit\n"
  quit_at_once         | "--seed 7"                                        | "Q\nb\n"
  untidy_typing        | "--seed -69"                                      | "2.9\n27.1\n7.25\nb\n\n?\n 27 \n BUY \r\npass\nSell\n3\np\n\nb"
  three_tie_a_match    | "--bridges 2 --seed -1291"                        | "10.0\np\np\np\n\np\ns\np\n3.7\n"
  rivals_tie_a_match   | "--bridges 2 --seed -1291"                        | "4.0\ns\ns\np\n\ns\np\nb\n10.6\n"
  quit_on_bridge_2     | "--bridges 3 --ante 2 --seed -1291"               | "3.9\ns\nb\ns\nh\n\ns 2\nq\n"
  highest_new_seed     | "--bridges 12 --ante 9 --seed 999999999999999999" | ""
  buying_3             | "--bridges 3 --seed 2487"                         | buying_3_input
  selling_3            | "--bridges 3 --seed 1016"                         | selling_3_input
  bought_2_as_1        | "--bridges 2 --seed 546"                          | bought_2_as_1_input
  bought_3_as_2        | "--bridges 3 --seed 5419"                         | bought_3_as_2_input
  bought_2_as_2        | "--bridges 2 --seed 546"                          | bought_2_as_2_input
}

// Buying 3 doesn't make Ada think less of a ticket than buying 1.
const buying_3_input =
  "10\np\np\np\n".repeat(8) + "\np\n10\np\np\n\n" + "p\n10\np\np\n".repeat(7) + "b 3\n10\np\nquit\n"

// Selling 3 doesn't make Ada think more of a ticket than selling 1.
const selling_3_input = "p\np\n9\np\n".repeat(4)
  + "\n"
  + "9\np\np\np\n".repeat(5)
  + "\n"
  + "9\np\np\np\n".repeat(7)
  + "9\np\ns 3\np\n9\np\nquit\n"

// Estimates of 9.9 and 9.8 count as 1 bought, for the rest of the bridge.
const bought_2_as_1_input =
  "p\n9\np\np\n\n" + "p\np\np\n9\n".repeat(4) + "p\np\nb 2\n9\np\np\np\n9\np\np\np\nquit\n"

// Estimates of 9.5, 9.5 and 9.4 count as 2 bought.
const bought_3_as_2_input = "p\np\n9\np\n".repeat(2)
  + "\n"
  + "p\np\n9\np\n".repeat(13)
  + "\n"
  + "9\np\np\np\n".repeat(6)
  + "9\np\nb 3\np\n9\np\np\np\n9\np\nquit\n"

// Estimates of 10.0 and 10.0 count as 2 bought.
const bought_2_as_2_input =
  "p\n9\np\np\n\n" + "p\np\np\n9\n".repeat(4) + "p\nb 2\np\n9\np\np\np\n9\np\np\nquit\n"

test "the words and the layout are just as the owner gave them" with scenarios {
  example = each(Example.all)
  with_tool(() => {
    expect output_of(example.args, example.input) == transcript(example.name)
  })
}
