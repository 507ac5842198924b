# Coins on a Paper Bridge

This is a trading game for the terminal. You and three computer rivals bet on how many coins a paper
bridge will hold. Each of you has inspected a different part of it, so every price that someone
quotes hints at what they've seen.

The bridge has 12 pleats, each with a hidden strength from 1 to 9. It holds as many coins as the
strengths of its weakest three pleats in a row add up to. Each bettor is dealt three neighboring
pleats to inspect, and everyone knows who has which three.

The bridge starts with 3 coins on it, and another goes on after each round of trading. When it falls,
each ticket pays one point for each coin that it held, not counting the one that broke it. The
biggest profit wins.

## How to play
Build the game with `stet build`, and start it with `tmp/main`.

In each round, everyone quotes a price, from left to right. Each of the others may buy a ticket from
the quoter for 0.5 more than that price, sell them one for 0.5 less, or pass. The quoter has to honor
every trade. Nobody runs out of points, and you may sell a ticket that you don't have, in which case
you owe what it pays.

| When | What to type |
|-|-|
| It's your quote. | Type a price from 3 to 27, with at most one decimal, such as `7.5`. |
| A rival quotes. | Type `b` to buy, `s` to sell, or `p` or an empty line to pass. |
| A match is between bridges. | Type an empty line to go on. |
| You're asked anything. | Type `help` for the rules, or `quit` to stop trading and watch the bridge fall. Your trades so far still stand. |

Ada and Cleo quote what they think a ticket is worth, and Bram bluffs. A bridge lasts about seven
rounds. The estimate on your screen ignores the trading, and the rivals don't, so you'll tend to lose
to them if you trust it.

### An example
This command plays bridge 7. It passes on Ada's quote, quotes 9, passes on Bram's, sells to Cleo, and
then quits. The `tail` leaves out the rules, which every game prints first.

```sh
printf 'p\n9\np\ns\nquit\n' | tmp/main --seed 7 | tail -n +20
```

It prints this:

```
=== Round 1: 3 coins ===

                                O O O
            /\  /\  /\  /\  /\  /\  /\  /\  /\  /\  /\  /\
###########/  \/  \/  \/  \/  \/  \/  \/  \/  \/  \/  \/  \###########
########### ?   ?   ?   9   9   8   ?   ?   ?   ?   ?   ?  ###########
          |    Ada    |    You    |   Bram    |   Cleo    |

Going by your pleats and the coins alone, a ticket is worth about 10.6.

Ada quotes 10.0. (b)uy at 10.5, (s)ell at 9.5 or (p)ass?
  You pass. Bram sells at 9.5. Cleo sells at 9.5.

Your quote. At what price will you trade?
  Ada sells at 8.5. Bram sells at 8.5. Cleo passes.

Bram quotes 6.0. (b)uy at 6.5, (s)ell at 5.5 or (p)ass?
  Ada buys at 6.5. You pass. Cleo buys at 6.5.

Cleo quotes 7.9. (b)uy at 8.4, (s)ell at 7.4 or (p)ass?
  Ada passes. You sell at 7.4. Bram sells at 7.4.

Coin 4 goes on... and the bridge holds.

=== Round 2: 4 coins ===

                               O O O O
            /\  /\  /\  /\  /\  /\  /\  /\  /\  /\  /\  /\
###########/  \/  \/  \/  \/  \/  \/  \/  \/  \/  \/  \/  \###########
########### ?   ?   ?   9   9   8   ?   ?   ?   ?   ?   ?  ###########
          |    Ada    |    You    |   Bram    |   Cleo    |
quoted    |   10.0    |    9.0    |    6.0    |    7.9    |
tickets   |    +2     |    +1     |    -5     |    +2     |

Going by your pleats and the coins alone, a ticket is worth about 10.6.
If the next coin breaks it, you end on -5.6. Each it holds gains you 1.

Ada quotes 6.5. (b)uy at 7.0, (s)ell at 6.0 or (p)ass?
  Trading is closed. The trades so far still stand.

Coin 5 goes on... and the bridge holds.
Coin 6 goes on... and the bridge holds.
Coin 7 goes on... and the bridge COLLAPSES!

            /\  /\  /\  /\  /\  /\              /\  /\  /\
###########/  \/  \/  \/  \/  \/  \            /  \/  \/  \###########
                                       O O
                                    O O O O O
                                    /\  /\  /\
                                   /  \/  \/  \
            7   3   8   9   9   8  [1] [1] [4]  2   5   7
          |    Ada    |    You    |   Bram    |   Cleo    |
round 1   |   10.0    |    9.0    | 6.0 (5.5) |    7.9    |
          |-----------|-----------|-----------|-----------|
tickets   |    +2     |    +1     |    -5     |    +2     |
cash      |   -17.0   |   -9.6    |   +38.4   |   -11.8   |
profit    |   -5.0    |   -3.6    |   +8.4    |   +0.2    |

After each bluff, in brackets, is what the rival really thought.
It held 6 coins, so each ticket pays 6 points.
Bram wins with +8.4. You end on -3.6.
To play this bridge again, add --seed 7
```

Bram had seen the weakest pleats, which is why he quoted low and kept selling.

### A match
`tmp/main --bridges 5` plays a match of five bridges. You can ask for up to 12, and 1 is the same as
a lone bridge. The standings follow each collapse, and the biggest total wins. If you quit, even on
the last bridge, the match ends there and nobody wins it.

The stakes rise as a match goes on. An answer is for 1 ticket on the first bridge, up to 2 on the
second, and up to 3 after that. To trade more than one, add the number, as in `b 2`. Where the limit
allows, a rival takes 2 tickets if it expects to gain more than 1.0 on each, and 3 if more than 2.0.

### The pot
`tmp/main --ante 2` has everyone put 2 points into a pot on each bridge. The ante can be any whole
number from 1 to 9. At the collapse, the pot goes to the round 1 quote that's nearest to the coins
held, even if it was a bluff, and it counts in the profits and in a match's totals.

Bettors who are equally near share the pot. When it doesn't split evenly, the odd tenths go one each
to the leftmost of them. If you quit before all four quotes of round 1 are answered, the antes go back.

### Playing a game again
The last line of a game gives its seed, and `--seed` deals that game again. Without `--seed`, a game
is equally likely to get any seed from 0 to 999,999,999,999,999,999.

### Two limits
**Larger trades.** Rivals take your larger trade as stronger news, or at least never as weaker. That
promise is only about the size of your trade, just after you make it. A single ticket can still be
read the other way, and so can a rival's larger trade.

**Seeds.** There are too many seeds to try, so one collapse doesn't give away a match's later
bridges. But the deal isn't made to withstand a codebreaker.

## What's proved
`stet prove` shows that these rules hold in every game. They're about the game's own workings, and
say nothing of the words that it prints unless they mention them.

**The bridge**
- All of a match's bridges are dealt before the first quote, and they're played in order. No move
  changes their pleats.
- The dealer is handed your seed, or else the system's random choice among all of the seeds above.
- Coins go on one at a time, and never come off. A bridge holds exactly as many as its weakest three
  pleats in a row, and falls under the next.

**Trades**
- A round starts at the left, and each turn passes the quote one seat to the right.
- Everyone starts each bridge with nothing. Until the collapse, tickets and points move only as the
  answers ask, at half a point from the quoted price.
- No answer is for more tickets than its bridge allows.
- Your move is the last reply that was read from you, and no reply is used twice.
- Only `b` and `buy` mean buy, and only `s` and `sell` mean sell. Each trades the number of tickets
  that follows it, or one if none does.

**Profits, the pot and the score**
- Each ticket pays one point for each coin held. A profit is what the bettor's trades made, plus
  their gain or loss on any pot. Profits and losses add up to exactly zero.
- There's a pot just when there's an ante. It goes to those whose round 1 quote was nearest, and
  everyone else loses just their ante. If round 1 wasn't finished, nobody gains or loses on it.
- The shares add up to the pot. They're equal if they can be, or else within a tenth.
- Totals start at zero. Before the standings are shown, each profit has been added to its bettor's
  total exactly once, and the four totals add up to zero.
- A match's verdict comes only after its last bridge, and never if you quit.

**The rivals**
- A rival's estimate is worked out from the pleats at its own seat and from every quote, answer and
  coin held, in order, and from nothing else.
- A rival trades only when its estimate, after hearing the quote, says that the trade pays. It always
  trades if it expects to gain more than 0.2 a ticket.
- It takes 2 or 3 tickets just when the limit allows it and its estimate promises more than 1.0 or
  2.0 on each.
- It never quotes a price that its pleats or the coins rule out, or accepts a trade that they show
  can't gain.
- Just after the answers to a quote, no rival's estimate is lower than if you'd bought fewer tickets,
  or higher than if you'd sold fewer, down to one. Each rival takes your answer as the number, up to
  yours, that moves its estimate furthest your way.

**What you see**
- Until a bridge falls, its heading, its rounds' screens and the lines about quotes, answers and
  coins tell you nothing of the others' pleats or estimates, beyond what their public moves do. They
  also leave out the pot that's being played for.
- The prices for the `quoted` row are the last ones quoted in public. The estimate on your screen
  comes from your pleats and the coins alone.

**Every move finishes**
- Whatever has been said, an estimate comes out. It's no less than the coins held, and no more than
  the bettor's own three pleats could hold.
- A rival's quote, its answer, a whole turn and adding a coin all finish without a crash.

## What's only tested
`stet test --scripts` tries these on chosen and generated games, so they aren't sure to hold in all.

**The deal**
- Each bridge follows from the seed, and the same seed and typing give the same quotes and trades,
  with or without an ante.
- Over 4,000 deals, neither the seating nor the direction of Bram's first bluff goes with any pleat
  or with the breaking load.

**The rivals**
- The estimates are right. They match a count of every possible bridge in small cases, and each
  quote and answer is weighed by Bayes' rule.
- The news does move them. A rival thinks more of a ticket after a purchase than after a sale, and
  more as the bridge survives. On the first quote, three tickets move it further than one.
- Of equally good readings of your trade, a rival takes the largest number.
- Ada and Cleo quote their estimates, and the three rivals differ as the game says they do.
- Bram's bluff owes nothing to the others' pleats. A rival that's given only its own pleats and the
  public record makes the same moves as the one in the game.

**Reading and printing**
- The options and your lines are read as this page says, and every round is played to its end unless
  you quit.
- The words and tables are right, and nothing else is printed. A model that knows only what you may
  know accounts for every line of a game.
- The odd tenths go to the leftmost, the standings have the right order and places, and the right
  bettor is named the winner of a bridge or a match.
- The example above and the 26 games in src/transcripts/ are printed exactly.

## The code
| In src/ | What it does |
|-|-|
| `main`, `player` | They run a game or a match, and read your replies. |
| `screen`, `picture` | They write the lines that are printed. |
| `dealer` | It deals the games from a seed. |
| `game` | It keeps the order of play, and hides what you may not see. |
| `bridge`, `market` | They have the rules for the pleats and for the trades. |
| `collapse`, `pot`, `score` | They settle a bridge and its pot, and keep a match's totals. |
| `rival`, `rivals` | They quote and answer for one rival, and take all three through a turn. |
| `belief`, belief/ | They make estimates by Bayes' rule, and read your larger trades. |
| `news`, proofs/ | They're only for the prover, and describe the public record and hold the longer proofs. |

A module's tests are beside it. The owner's games are in cases.tests, and the two models that follow
a whole game are in onlooker.tests and audit.tests. test/run.sh plays the longest games on the built
program. NOTES.md has the finer rules.

`stet prove --list-claims` says "no trial run returned" of claims that need an estimate, because an
estimate takes more steps than a trial run allows. That doesn't weaken them, since those calls are
proved to finish.
