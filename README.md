# Coins on a Paper Bridge

A trading game for the terminal. A paper bridge of 12 pleats holds as many coins as the strengths of
its weakest three pleats in a row add up to. You've inspected three pleats, and so has each of three
computer rivals. You take turns quoting prices for tickets that pay one point for each coin finally
held, and another coin goes on after each round. The collapse shows the hidden strengths, everyone's
profit, and who was bluffing.

```
                               O O O O
            /\  /\  /\  /\  /\  /\  /\  /\  /\  /\  /\  /\
###########/  \/  \/  \/  \/  \/  \/  \/  \/  \/  \/  \/  \###########
########### ?   ?   ?   9   9   8   ?   ?   ?   ?   ?   ?  ###########
          |    Ada    |    You    |   Bram    |   Cleo    |
quoted    |   10.0    |    9.0    |    6.0    |    7.9    |
tickets   |    +2     |    +1     |    -5     |    +2     |
```

Bram quoted low and keeps selling. What has he seen?

## Playing

    stet build
    tmp/main              # a new bridge
    tmp/main --seed 7     # the one above, after the lines p, 9, p and s
    tmp/main --bridges 5  # a match, of up to 12 bridges
    tmp/main --ante 2     # with a pot for the best opening quote

| When | Type |
|-|-|
| It's your quote | A price, such as `7.5`. Each rival may buy a ticket from you for 0.5 more, or sell you one for 0.5 less. |
| A rival quotes | `b` to buy, `s` to sell, or `p` or an empty line to pass. From a match's second bridge, add a number for more tickets, as in `b 2` |
| Between bridges | An empty line to go on |
| At any question | `help` for the rules, or `quit` to stop trading and watch the bridge fall |

A bridge lasts about seven rounds. The estimate on your screen ignores the trading, and the rivals
don't, so you'll tend to lose to them if you trust it.

In a match, the biggest total wins. An answer is for 1 ticket on the first bridge, up to 2 on the
second and up to 3 after that. Rivals back a good read too. The standings follow each collapse. If you
quit, the match ends there, and nobody wins it.

Rivals take your larger trade as stronger news, or at least never as weaker. That promise is only
about the size of your trade, just after you make it. A single ticket can still be read the other
way, and so can a rival's larger trade.

Without `--seed`, a game is equally likely to get any seed from 0 to 999,999,999,999,999,999, and its
last line says which. That's too many seeds to try, so one collapse doesn't give away a match's later
bridges. But the deal isn't made to withstand a codebreaker.

With `--ante N`, from 1 to 9, everyone puts N points into a pot on each bridge. At the collapse it
goes to the round 1 quote that's nearest to the coins held, and counts in the profits. Those who are
equally near share it, and when three can't share it equally, the larger shares, by a tenth, go to
the leftmost, and the collapse says so. If you quit before round 1 is finished, the antes go back.

## What's proved
These rules are proved of the game itself. Reading the options and your lines, and the words and
tables that are printed, are only tested, except where a rule says more.

- **The bridge.** All of a match's bridges are dealt before the first quote. They're played in order,
  and no move changes their pleats. Coins go on one at a time, and never come off. A bridge holds
  exactly as many as its weakest three pleats in a row, and falls under the next. A match is dealt
  from the seed that you gave, or else from the system's random choice among all of the seeds above.
  How each bridge follows from that seed is only tested.
- **The order of play.** A round starts at the left, and each turn passes the quote one seat to the
  right. That every round is played to its end, unless you quit, is only tested.
- **Trades.** Everyone starts each bridge with nothing. Until the collapse, tickets and points move
  only as the answers ask, at half a point from the quoted price. No answer is for more than 1 ticket
  on bridge 1, 2 on bridge 2, or 3 after that. Your move is the last reply that was read from you, and
  no reply is used twice. Only `b` and `buy` mean buy, and only `s` and `sell` mean sell. Each trades
  the number of tickets that follows it, or one if none does.
- **Profits.** At the collapse, each ticket pays one point for each coin held. A profit is what
  the bettor's trades made, plus their gain or loss on any pot, and the profits and losses add up to
  exactly zero.
- **The pot.** There's a pot if there's an ante, and not otherwise. It goes to those whose round 1
  quote, bluff or not, was nearest to the coins held, and everyone else loses just their ante. The
  shares add up to the pot, and are equal if they can be, or else within a tenth. If fewer than four
  quotes of round 1 were answered, nobody gains or loses. A round's screen leaves out the pot that's
  being played for, though a match's totals include earlier pots. That an ante changes no quote or
  trade, and who gets an odd tenth, are only tested.
- **The score.** Totals start at zero. Before the standings are shown, each collapse has added each
  bettor's profit to that bettor's total, exactly once, and the four totals add up to zero. A match's
  verdict comes only after its last bridge, and never if you quit. The order and places of the
  standings, and who is named the winner of a bridge or a match, are only tested.
- **What a rival knows.** Each rival is dealt the pleats at its own seat. It hears every quote, every
  answer and every coin that's held, in order, and nothing else. Its estimate is worked out from
  those and its own pleats alone. How far that news moves the estimate, if at all, is only tested.
- **The size of your trade.** Just after the answers to a quote, no rival's estimate is lower than if
  you'd bought fewer tickets, or higher than if you'd sold fewer, down to one. Each rival takes your
  answer as the number, up to yours, that moves its estimate furthest your way. That it takes the
  largest of equally good numbers is only tested.
- **What a rival does.** It accepts a quote only when its estimate, after hearing that quote, says
  that the trade pays. It always trades if it expects to gain more than 0.2 a ticket. As far as the
  limit allows, it takes 2 tickets only if it expects more than 1.0 on each, and 3 only if more than
  2.0, and then it always does. It never quotes a price that its pleats or the coins rule out, or
  accepts a trade that they show can't gain. The rest of how it picks its price is only tested: that
  Ada and Cleo quote their estimates, and that Bram's bluff owes nothing to the others' pleats.
- **What you see.** Until a bridge falls, its heading, its rounds' screens and the lines about quotes,
  answers and coins tell you nothing of the others' pleats or estimates, beyond what their public
  moves do. The prices for the `quoted` row are the last ones quoted in public, and the hint's
  estimate comes from your pleats and the coins alone. That nothing else is printed is only tested.
- **Every move finishes.** Whatever has been said, an estimate comes out. It's no less than the coins
  held, and no more than the bettor's own three pleats could hold. A rival's quote, its answer, a whole
  turn and adding a coin all finish without a crash. A bridge has at most 100 turns, so its accounts
  can't overflow.

`stet prove --list-claims` says "no trial run returned" of claims that need an estimate. Its trial
runs have a limit on their steps, and an estimate takes some 160,000 passes of a loop. That doesn't
weaken them, since those calls are proved to finish.

## What's only tested
- That the estimates are right. They match a count of every possible bridge in small cases, and each
  quote and answer is weighed by Bayes' rule. In a game, every rival thinks more of a ticket after a
  purchase than after a sale, and more as the bridge survives.
- That a larger trade can be stronger news, and not just as strong. On the first quote, three tickets
  move every rival further than one on the bridges tried.
- That a rival in another room, given only its own pleats and the public record, makes the same moves
  as the one in the game, bluffs included. Over 4,000 deals, neither the seating nor the direction of
  Bram's first bluff goes with any pleat or with the breaking load.
- That the same seed and typing give the same quotes and trades, with or without an ante.
- That Ada, Bram and Cleo differ as the game says they do.
- Playing out each round, reading your lines, and the words that are printed. An onlooker who knows only
  your pleats, your typing and the rivals' public moves accounts for every line before the collapse.
  With the revealed strengths, it then checks the quotes, accounts, pot and winner that the collapse
  shows. In a match it keeps its own totals, and checks the `match` row, the standings and the
  verdict. src/transcripts/ has fifteen whole games and the ends of five long matches, which the
  program has to print exactly.

## The code
In src/, `bridge` and `market` have the rules, `belief` makes estimates by Bayes' rule, `rival` acts
on them, `game` deals the bridges and keeps the order of play, `pot` settles the side pot, and
`score` keeps a match's totals. `picture` and `screen` write the lines that `main` prints, and
`player` reads the replies. src/proofs/ has the lemmas that show why an estimate always comes out,
and why your larger trade is never weaker news.
