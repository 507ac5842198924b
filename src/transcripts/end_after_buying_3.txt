Bram quotes 11.2. (b)uy at 11.7, (s)ell at 10.7 or (p)ass?
  You buy 3 at 11.7. Ada sells at 10.7. Cleo passes.

Your quote. At what price will you trade?
  Bram buys at 10.5. Ada buys at 10.5. Cleo buys at 10.5.

Ada quotes 10.6. (b)uy at 11.1, (s)ell at 10.1 or (p)ass?
  Bram buys at 11.1. You pass. Cleo buys at 11.1.

Cleo quotes 11.3. (b)uy at 11.8, (s)ell at 10.8 or (p)ass?
  Trading is closed. The trades so far still stand.

Coin 11 goes on... and the bridge holds.
Coin 12 goes on... and the bridge holds.
Coin 13 goes on... and the bridge COLLAPSES!

            /\  /\  /\  /\  /\  /\  /\  /\  /\
###########/  \/  \/  \/  \/  \/  \/  \/  \/  \            ###########
                                                  O O O
                                                O O O O O
                                                O O O O O
                                                /\  /\  /\
                                               /  \/  \/  \
            9   5   8   5   9   5   3   5   7  [6] [5] [1]
          |   Bram    |    You    |    Ada    |   Cleo    |
round 1   |10.3 (10.0)|   10.0    |   11.1    |   11.0    |
round 2   |11.6 (11.7)|   10.0    |   10.8    |   11.2    |
round 3   |10.6 (11.1)|   10.0    |   10.3    |   10.9    |
round 4   |11.9 (10.5)|   10.0    |   10.5    |   10.6    |
round 5   |12.0 (10.5)|   10.0    |   10.6    |   10.8    |
round 6   |9.5 (10.7) |   10.0    |   10.6    |   10.9    |
round 7   |11.9 (10.8)|   10.0    |   10.6    |   11.1    |
round 8   |11.2 (11.1)|   10.0    |   10.6    |           |
          |-----------|-----------|-----------|-----------|
tickets   |    +15    |    -15    |    -5     |    +5     |
cash      |  -165.7   |  +153.9   |   +60.7   |   -48.9   |
profit    |   +14.3   |   -26.1   |   +0.7    |   +11.1   |

After each bluff, in brackets, is what the rival really thought.
It held 12 coins, so each ticket pays 12 points.
Bram wins with +14.3. You end on -26.1.

Standings after 3 of 3 bridges:
  1. Ada      +33.2
  2. Cleo     +28.9
  3. Bram      -8.0
  4. You      -54.1

You left the match, so nobody wins it.
To play this match again, add --bridges 3 --seed 2487
