# Reviews

## 2027-01-07, after the pot (at 9a5c6eb)
**No bug found.**

### For the owner to decide
**The odd tenth of a three-way tie can pick the winner** (question 1 in NOTES.md). Run
`--ante 1 --seed 2194`, and type `p`, `p`, `p`, `9.5` and `quit`. Ada, Bram and You are equally
near, and all four bettors' trades come to nothing. The ticket asks for equal shares, rounded to a
tenth, which would be a three-way tie on +0.3. The program gives Ada a tenth more for sitting on
the left: `Ada wins with +0.4. You end on +0.3.` Neither the rules on screen nor the line about the
pot says why. It isn't counted as a bug, because three shares of 1.3 don't add up to 4.0, and
SPEC.md says that profits add up to exactly zero. It only happens when the ante isn't 3, 6 or 9.

### What was tried
- The 16 given cases, which all match.
- 2,000 games and matches (3,152 bridges) at every ante, with mistakes, help, quitting, the end of
  the input, and quotes aimed at ties. A separate model checked the load, accounts, pot, verdicts,
  standings and line widths. There were 935 pots for two, 76 for three and 355 given back. Each game
  replayed from its last line, and had the same quotes and trades without `--ante`.
- On 2,000 of those bridges, a second model, of the same Bayesian method, matched every hint, every
  estimate behind a rival's quote, and every rival's answer. In it, where the limit was 3, selling 3,
  selling 1, buying 1 and buying 3 always left a rival's estimate in that order, to within 0.05.
- Odd options and prices, CRLF, a last line with no newline, and Ctrl-D on a terminal just before
  and after the fourth answer. `--ante 02`, `--ante +2` and the price `1e1` are read as 2, 2 and 10,
  and of two `--ante`s only the last is read.
- Closed input, a full disk, the game piped into itself, 100,000 calls for help, and a 12-bridge
  match that has a very strong bridge (2 s).
