# Notes

## Open questions
SPEC.md is a brief, so these were decided here.

- **Is the coin that breaks the bridge "finally held"?** No. A bridge that falls under its tenth coin pays 9 a ticket.
- **Do you choose the pleats that you inspect?** No. The bridge is dealt out in four spans of three neighboring pleats, one to each bettor.
- **Does a quote buy or sell?** Both. The quoter names one price, and each of the others may buy a ticket half a point above it, sell one half a point below it, or pass.
- **Must a rival's own quote be honest?** No. SPEC.md only restricts the quotes that a rival accepts, so a rival may bluff when it quotes.

## Rules that must always hold
1. The breaking load is fixed before trading starts. Nothing that anyone quotes or trades changes it.
2. The bridge holds exactly as many coins as its weakest stretch, and falls under the next one.
3. A ticket pays one point for each coin finally held, and I only trade when I said I would, at the price that was quoted.
4. Profits and losses add up to exactly zero.
5. A rival accepts a quote only when its own estimate says that the trade pays.
6. Nobody sees another bettor's pleats before the collapse: not the rivals, and not me.
7. Rivals update their estimates from the trades and from the bridge's survival.
