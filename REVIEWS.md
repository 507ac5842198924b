# Reviews

## 2027-01-07, after the pot (at 9a5c6eb)
**No bug found.**

### For the owner to decide
**The odd tenth of a three-way tie can pick the winner** (question 1 in NOTES.md). Run
`--ante 1 --seed 2194`, and type `p`, `p`, `p`, `9.5` and `quit`. Ada, Bram and You are equally
near, and all four bettors' trades come to nothing. The ticket asks for equal shares, rounded to a
tenth, which would be a three-way tie on +0.3. The program gives Ada a tenth more for sitting on
the left: `Ada wins with +0.4. You end on +0.3.` Neither the rules on screen nor the line about the
pot says why. It isn't counted as a bug, because three shares of 1.3 don't add up to 4.0, and
SPEC.md says that profits add up to exactly zero. It only happens when the ante isn't 3, 6 or 9.

### What was tried
- The 16 given cases, which all match.
- 2,000 games and matches (3,152 bridges) at every ante, with mistakes, help, quitting, the end of
  the input, and quotes aimed at ties. A separate model checked the load, accounts, pot, verdicts,
  standings and line widths. There were 935 pots for two, 76 for three and 355 given back. Each game
  replayed from its last line, and had the same quotes and trades without `--ante`.
- On 2,000 of those bridges, a second model, of the same Bayesian method, matched every hint, every
  estimate behind a rival's quote, and every rival's answer. In it, where the limit was 3, selling 3,
  selling 1, buying 1 and buying 3 always left a rival's estimate in that order, to within 0.05.
- Odd options and prices, CRLF, a last line with no newline, and Ctrl-D on a terminal just before
  and after the fourth answer. `--ante 02`, `--ante +2` and the price `1e1` are read as 2, 2 and 10,
  and of two `--ante`s only the last is read.
- Closed input, a full disk, the game piped into itself, 100,000 calls for help, and a 12-bridge
  match that has a very strong bridge (2 s).

## 2027-01-07, a second look (at bf1d03c)
**One bug, a small one.**

### Bug: late in a bridge, Ada can read a larger trade backwards
This plays to round 8 of bridge 3, quoting 10 and passing every time. Bram then quotes 11.2, you buy
at 11.7, and you quote 10 again. Run it in bash with `b`, and then with `b 3` in its place:

    { yes $'10\n' | head -n 100; echo b; echo 10; } | tmp/main --bridges 3 --seed 2487

**The right answer.** Ada quotes her estimate, so her next quote should be no lower after `b 3` than
after `b`, give or take a tenth. NOTES.md, under Stakes, says that a larger trade moves the estimates
further, and that where there's no room they "stay put, or very rarely go a tenth the other way".
The match's ticket said that buying 3 raises them more than buying 1.

**What it did.** After `b`, Ada buys from you at 10.5 and quotes 10.6. After `b 3`, she passes and
quotes 10.3. Bram and Cleo do the same in both games.

Sales go backwards too. Here, in round 8 of bridge 3, the more you sell to Bram, the higher Ada's
next quote: it's 12.5 after `s 3`, 12.3 after `s`, 12.1 after `b` and 12.0 after `b 3`. Cleo's quote,
in between, goes the right way, from 12.2 to 12.8.

    { yes $'9\n' | head -n 102; echo s 3; echo p; echo 9; } | tmp/main --bridges 3 --seed 1016

It's rare, and the accounts stay right. At 147,873 questions, 3 tickets in place of 1 moved a rival's
estimate the wrong way at 201. At 28 of those it was by more than a tenth, always for Ada, and by 0.3
at most. The worst cases came from a player who mostly passes, while quoting prices near the coins
held or the same price each round.

### For the owner to decide
**A match's first collapse gives away its later bridges, to someone with a program.** Without
`--seed`, the seed is one of 1,000,000,000, and the 12 strengths that a collapse shows are almost
always enough to pick it out. While the game waited at `Press Enter for bridge 2`, a short C program
found the seed in 7 s, and printed all of bridge 2's pleats correctly. Rule 6 in NOTES.md says that
nothing printed before a bridge's collapse gives them away. It isn't counted as a bug, because the
ticket asked for later bridges to follow from the seed, and a player can only cheat themselves. It
would matter if scores were ever compared.

The odd tenth of a three-way tie, above, is still open.

### What was tried
- A scratch caller of the game's own modules played 6,880 bridges with a limit of 3, and tried all
  seven answers at every question. Its players passed, traded at random, or always bought or sold 3,
  with ordinary and absurd quotes. The two examples above are from the built program. Over 42,411
  coins that were held, no rival's estimate ever fell.
- The strongest bridge that a new game can deal (`--seed 662748720`, 26 coins) and three other very
  strong ones, as bridge 3 with `--ante 9`, in 36 lopsided matches. The tables line up, no line is over
  79 columns, and the profits add up to zero. All 1,305 hints match an exact count in whole numbers.
- 45 odd replies for a price, with numbers that would wrap, huge exponents, a million digits, other
  scripts' digits and control characters, and 25 odd command lines, with the edges of the seed's
  range. None was misread. 200 games started together got 200 different seeds.
- Answering each question through a pipe only once it was printed. On a terminal: stopping and
  resuming, an interrupt, a hang-up, Ctrl-D in the middle of a word, and input that doesn't block.
