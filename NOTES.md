# Notes

## Open questions
SPEC.md is a brief, so these were decided here.

- **Is the coin that breaks the bridge "finally held"?** No. A bridge that falls under its tenth coin pays 9 a ticket.
- **Do you choose the pleats that you inspect?** No. The bridge is dealt out in four spans of three neighboring pleats, one to each bettor.
- **Does a quote buy or sell?** Both. The quoter names one price, and each of the others may buy a ticket half a point above it, sell one half a point below it, or pass.
- **Must a rival's own quote be honest?** No. SPEC.md only restricts the quotes that a rival accepts, so a rival may bluff when it quotes. But a quoter has to honor its price, so about 70% of the trades on Bram's quotes are ones that his own estimate says will lose. If no rival should ever make such a trade, his bluffs have to stay under half a point.
- **Should the collapse list a quote that was still open when you quit?** It doesn't, so if that quote was a bluff, you never find out.
- **Should a round show your profit when you hold no tickets?** It doesn't, even if earlier trades have left you far up or down.

## Rules that must always hold
1. The breaking load is fixed before trading starts. Nothing that anyone quotes or trades changes it.
2. The bridge holds exactly as many coins as its weakest stretch, and falls under the next one.
3. A ticket pays one point for each coin finally held, and I only trade when I said I would, at the price that was quoted.
4. Profits and losses add up to exactly zero.
5. A rival accepts a quote only when its own estimate says that the trade pays.
6. Nobody sees another bettor's pleats before the collapse: not the rivals, and not me.
7. Rivals update their estimates from the trades and from the bridge's survival.

## Other rules
- Each pleat's strength is a whole number from 1 to 9, all equally likely.
- Every bridge can hold 3 coins, so trading starts with 3 on it.
- The seats are dealt at random, and everyone knows who inspected which span. Each round's quotes go from left to right.
- You have to quote on your turn. A price is from 3 to 27, with at most one decimal.
- The answers to a quote are given at the same time, and each is for one ticket.
- Nobody runs out of points or tickets: you may sell a ticket that you don't have, and owe its payout.
- A rival hears a quote, and updates its estimate, before it answers. Estimates are rounded to a tenth.
- Ada and Cleo quote their estimates, and Bram strays up to 1.5 from his. Ada is swayed most by what others do, and Cleo least. Cleo only trades for a gain of more than 0.2.
- A line that isn't understood costs nothing, and the question is asked again.
- `q` is short for `quit`, and `h` or `?` for `help`. Capitals, and spaces around a reply, make no difference.
- The end of the input is the same as `quit`. A quote that's still open lapses, and earlier trades are settled at the breaking load.
- The biggest profit wins. Of equally weak stretches, the leftmost is drawn as the one that gave way.
- Every line of a game fits in 80 columns.
- The seed is only printed after the collapse.
- The exit code is 0 after a game, and 2 for a wrong option or input that can't be read, which ends the game unsettled. It's 101 if the output couldn't be written, and 141 if its pipe was closed.
