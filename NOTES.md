# Notes

## Open questions
None.

## Rules that must always hold
1. Every bridge of a match, and so its breaking load, is fixed before the first quote. Nothing that anyone quotes or trades changes it.
2. The bridge holds exactly as many coins as its weakest stretch, and falls under the next one.
3. A ticket pays one point for each coin finally held, and I only trade when I said I would, at the price that was quoted.
4. Profits and losses add up to exactly zero.
5. A rival accepts a quote only when its own estimate says that the trade pays.
6. Nobody sees another bettor's pleats before the collapse: not the rivals, and not me. Nothing printed before a bridge's collapse gives away its hidden pleats, even an earlier bridge's collapse. README.md gives the limit.
7. Rivals update their estimates from the trades and from the bridge's survival.
8. Each total in a match is exactly the sum of that bettor's profits so far, and the four totals add up to zero.
9. My answer trades just the number of tickets that I typed, no answer goes over the bridge's limit, and a rival takes extra tickets only when its own estimate promises that much.
10. Without `--ante` there's no pot, and none of its lines. With it, the same seed and typing give the same quotes and trades.
11. When round 1 was finished, nobody gains from the pot if another bettor's opening quote was nearer.
12. Just after the answers to a quote, no rival's estimate is lower than if I'd bought fewer tickets, or higher than if I'd sold fewer, down to one.
13. A rival's estimate comes from its own pleats and what's public, and nothing else.

## Other rules
### A bridge
- Each pleat's strength is a whole number from 1 to 9, all equally likely.
- Every bridge can hold 3 coins, so trading starts with 3 on it.
- The coin that breaks the bridge isn't "finally held", so a bridge that falls under its tenth coin pays 9 a ticket.
- You don't choose your pleats. The bridge is dealt out in four spans of three neighboring pleats, one to each bettor.
- The seats are dealt at random, and everyone knows who inspected which span. Each round's quotes go from left to right.
- You have to quote on your turn. A price is from 3 to 27, with at most one decimal.
- The quoter names one price. Each of the others may buy half a point above it, sell half a point below it, or pass, and the quoter honors every ticket.
- The answers to a quote are given at the same time.
- Nobody runs out of points or tickets: you may sell a ticket that you don't have, and owe its payout.
- A rival hears a quote, and updates its estimate, before it answers. Estimates are rounded to a tenth.
- A rival may bluff when it quotes, and then honors its price even in a trade that it expects to lose.
- Ada and Cleo quote their estimates, and Bram strays up to 1.5 from his. Ada is swayed most by what others do, and Cleo least. Cleo only trades for a gain of more than 0.2.
- A round shows your profit only when you hold or owe tickets.
- A line that isn't understood costs nothing, and the question is asked again.
- `q` is short for `quit`, and `h` or `?` for `help`. Capitals, and spaces around a reply, make no difference.
- The end of the input is the same as `quit`. A quote that's still open lapses, and the collapse doesn't list it. Earlier trades are settled at the breaking load.
- The biggest profit wins. Of equally weak stretches, the leftmost is drawn as the one that gave way.

### Stakes
- An answer is for at most 1 ticket on a lone bridge or bridge 1, 2 on bridge 2, and 3 after that.
- A number of tickets is one digit after `b`, `buy`, `s` or `sell`, with or without spaces between. No number means one. Zero, a number over the limit, a number after a pass, and forms such as `02` and `+2` aren't understood.
- A rival that trades takes 2 tickets if its estimate promises more than 1.0 on each, and 3 if more than 2.0, up to the limit.
- Rivals read a pass or a single ticket the same way whatever the limit. They count each further ticket as the same news again, and take each other's trades for the number that was traded.
- When you trade several tickets, each rival compares the rounded estimates that it would have just after all the answers, for your number and each smaller one down to 1. It takes your answer as the number that gives the highest if you bought, or the lowest if you sold, and as the largest of equally good numbers. It keeps to that reading for the rest of the bridge. The trade is still shown and settled for the number that you typed.
- A trade of several tickets shows its number.

### A match
- `--bridges N` plays 1 to 12 bridges. With 1, or without the option, it's a lone bridge, with none of a match's lines.
- Without `--seed`, a match or a lone bridge is equally likely to get any seed from 0 to 999,999,999,999,999,999.
- Bridge 1 is dealt from the seed, and each later one from a seed 1,000,000,000 higher than the one before. Any other N is a wrong option, and so is a seed whose last bridge would be out of range.
- Rivals and accounts start afresh on each bridge, and the line about your stake speaks of that bridge alone.
- The rules and help end with a paragraph about the match, ahead of any about the pot, and each bridge has a heading.
- From bridge 2, each round has a `match` row with the totals from earlier bridges. It comes straight under the names, above `quoted` and `tickets`.
- After each collapse come the standings, best first. Equal totals share a place (1, 2, 2, 4), in the order You, Ada, Bram, Cleo.
- Before the next bridge, the game waits for an empty line. Help and quit work there, and any other reply is asked again.
- After the last standings comes `Match over.` and a verdict on the totals, worded like a bridge's, with tied names in the standings' order.
- Quitting settles the bridge in play, shows the standings and ends the match. Between bridges, the standings aren't shown a second time. Later bridges aren't played or shown, and nobody wins a match that you left, even on its last bridge.

### The pot
- `--ante N` takes a whole number from 1 to 9, and anything else is a wrong option. On each bridge that's played, everyone puts N points into a pot.
- At the collapse, the pot goes to the round 1 quote that's nearest to the coins held, above or below. The quoted price counts, even if it was a bluff.
- Those who are equally near get equal shares. If the pot doesn't divide into equal tenths, the odd tenths go one each to the leftmost of them, and can decide who wins.
- If you leave before all four quotes of round 1 have been answered, everyone gets their ante back. Leaving later doesn't affect the pot.
- The collapse has a `pot` row between `cash` and `profit`, with each bettor's share less their ante. It counts in their profit, and so in the verdict and in a match's totals.
- Before a bridge's verdict, a line says who took the pot, with names in seat order, or that the antes go back. Just when the shares aren't equal, it's followed by `It doesn't split evenly, so the odd tenths go to the leftmost of them.`
- The rules and help end with two lines about the pot, and the last line has `--ante N` just before `--seed`.
- The line about your stake leaves the pot out, and rivals pay it no attention.

### Output
- Every line of a game fits in 80 columns.
- The seed is printed once, on the last line.
- The exit code is 0 after a game or a match, even one that you left, and 2 for a wrong option or input that can't be read, which ends the game unsettled. It's 101 if the output couldn't be written, and 141 if its pipe was closed.
