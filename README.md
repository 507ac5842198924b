# Coins on a Paper Bridge

A trading game for the terminal. A paper bridge of 12 pleats holds as many coins as the strengths of
its weakest three pleats in a row add up to. You've inspected three pleats, and so has each of three
computer rivals. You take turns quoting prices for tickets that pay one point for each coin finally
held, and another coin goes on after each round. The collapse shows the hidden strengths, everyone's
profit, and who was bluffing.

```
                               O O O O
            /\  /\  /\  /\  /\  /\  /\  /\  /\  /\  /\  /\
###########/  \/  \/  \/  \/  \/  \/  \/  \/  \/  \/  \/  \###########
########### ?   ?   ?   9   9   8   ?   ?   ?   ?   ?   ?  ###########
          |    Ada    |    You    |   Bram    |   Cleo    |
quoted    |   10.0    |    9.0    |    6.0    |    7.9    |
tickets   |    +2     |    +1     |    -5     |    +2     |
```

Bram quoted low and keeps selling. What has he seen?

## Playing

    stet build
    tmp/main              # a new bridge
    tmp/main --seed 7     # the one above, after the lines p, 9, p and s

| When | Type |
|-|-|
| It's your quote | A price, such as `7.5`. Each rival may buy a ticket from you for 0.5 more, or sell you one for 0.5 less. |
| A rival quotes | `b` to buy, `s` to sell, or `p` or an empty line to pass |
| At any question | `help` for the rules, or `quit` to stop trading and watch the bridge fall |

A game lasts about seven rounds. The estimate on your screen ignores the trading, and the rivals
don't, so you'll lose to them if you trust it.

## What's proved
- No move changes the pleats. The bridge holds exactly as many coins as its weakest three pleats in a
  row, and falls under the next.
- Each turn moves just the tickets and points that its answers ask for, at half a point from the
  quoted price. Your quote and your answer are taken as given.
- At the collapse, each ticket pays one point for each coin held, and the profits and losses add up
  to exactly zero.
- A rival answers "buy" or "sell" only when its own estimate says that the trade pays, and always
  does when the estimate promises more than 0.2.
- Each rival is dealt the pleats at its own seat, and never quotes a price that those pleats, or the
  coins that it's been told of, rule out. That it's told of each coin, quote and trade is only tested.

## What's only tested
- That the estimates are right. They match a count of every possible bridge in small cases, move with
  quotes, trades and survival, and never lead a rival to accept a certain loss.
- That nobody peeks. A rival that's given only its own pleats and the public record makes the same
  moves as the one in the game, your pleats don't change the rivals' moves, and hidden pleats don't
  change your first screen.
- The order of play, reading your lines, and all that's printed. One test settles whole games again
  from the printed trades and strengths.

That an estimate is between 3 and 27 is checked on every call.

## The code
In src/, `bridge` and `market` have the rules, `belief` makes estimates by Bayes' rule, `rival` acts
on them, and `game` keeps the order of play. `picture` and `screen` write the lines that `main`
prints, and `player` reads the replies.
