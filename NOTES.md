# Notes

## Rules that must always hold
1. Every bridge of a match, and so its breaking load, is fixed before the first quote. Nothing that anyone quotes or trades changes it.
2. The bridge holds exactly as many coins as its weakest stretch, and falls under the next one.
3. A ticket pays one point for each coin finally held. I only trade when I said I would, for just the number of tickets that I typed, at the price that was quoted. Nobody's answer goes over the bridge's limit.
4. Profits and losses add up to exactly zero. Each total in a match is exactly the sum of that bettor's profits so far, so the four totals add up to zero too.
5. A rival goes by its own estimate, which comes from its own pleats and what's public, and nothing else. It updates that estimate from the trades and from the bridge's survival. It accepts a quote only when the estimate says that the trade pays, and takes extra tickets only when the estimate promises that much.
6. Nothing printed before a bridge's collapse gives away its hidden pleats, even an earlier bridge's collapse. README.md gives the limit.
7. Just after the answers to a quote, no rival's estimate is lower than if I'd bought fewer tickets, or higher than if I'd sold fewer, down to one.
8. When round 1 was finished, nobody gains from the pot if another bettor's opening quote was nearer.
9. There's a pot only with `--ante`, and it changes no quote or trade.

## Other rules
These are the ones that neither SPEC.md nor README.md gives.

### The deal
- Each of a pleat's strengths is equally likely, and the seats are dealt at random.
- Bridge 1 is dealt from the seed, and each later one from a seed 1,000,000,000 higher than the one before. A seed whose last bridge would be out of range is a wrong option.
- Rivals start afresh on each bridge.

### Typing
- You have to quote on your turn.
- `buy`, `sell` and `pass` may be spelled out. `q` is short for `quit`, and `h` or `?` for `help`. Capitals, and spaces around a reply, make no difference.
- A number of tickets is one digit, with or without spaces before it. Zero, a number over the limit, a number after a pass, and forms such as `02` and `+2` aren't understood.
- A line that isn't understood costs nothing, and the question is asked again.
- The end of the input is the same as `quit`. A quote that's still open lapses, and the collapse doesn't list it.

### Rivals
- The answers to a quote are given at the same time. A rival hears the quote, and updates its estimate, before it answers. Estimates are rounded to a tenth.
- Bram's quote strays up to 1.5 from his estimate, and he honors it even in a trade that he expects to lose.
- Ada is swayed most by what others do, and Cleo least. Cleo only trades for a gain of more than 0.2, and the others for any gain.
- Rivals count each further ticket as the same news again, and take each other's trades for the number that was traded.
- When you trade several tickets, each rival compares the rounded estimates that it would have just after all the answers, for your number and each smaller one down to 1. It takes your answer as the number that gives the highest if you bought, or the lowest if you sold, and as the largest of equally good numbers. It keeps to that reading for the rest of the bridge.

### What's printed
- The rules and help end with a paragraph about the match, if it is one, and then two lines about the pot, if there is one. Only a match has headings and standings.
- A round shows your profit only when you hold or owe tickets. That's for this bridge alone, and leaves the pot out.
- From bridge 2, each round has a `match` row with the totals from earlier bridges, straight under the names.
- A trade of several tickets shows the number that was traded, however the rivals read it.
- Of equally weak stretches, the leftmost is drawn as the one that gave way.
- The collapse has a `pot` row between `cash` and `profit`, with each bettor's share less their ante. Before the verdict, a line says who took the pot, in seat order, or that the antes go back. Just when the shares aren't equal, another says where the odd tenths go. They can decide who wins.
- The standings list the best first. Equal totals share a place (1, 2, 2, 4), in the order You, Ada, Bram, Cleo. After the last come `Match over.` and a verdict on the totals, with tied names in that order.
- Quitting a match shows the standings once, and nothing of its later bridges.
- The seed is printed once, on the last line, after any `--bridges N` and `--ante N`.
- Every line of a game fits in 80 columns.

### Exit codes
- The exit code is 0 after a game or a match, even one that you left, and 2 for a wrong option or input that can't be read, which ends the game unsettled. It's 101 if the output couldn't be written, and 141 if its pipe was closed.
