Bram quotes 12.2. (b)uy at 12.7, (s)ell at 11.7 or (p)ass?
  You sell 3 at 11.7. Ada passes. Cleo passes.

Cleo quotes 12.2. (b)uy at 12.7, (s)ell at 11.7 or (p)ass?
  You pass. Ada passes. Bram passes.

Coin 11 goes on... and the bridge holds.

=== Round 9: 11 coins ===

                                 O O
                          O O O O O O O O O
            /\  /\  /\  /\  /\  /\  /\  /\  /\  /\  /\  /\
###########/  \/  \/  \/  \/  \/  \/  \/  \/  \/  \/  \/  \###########
########### 7   7   1   ?   ?   ?   ?   ?   ?   ?   ?   ?  ###########
          |    You    |    Ada    |   Bram    |   Cleo    |
match     |   +23.5   |   -2.6    |   +8.6    |   -29.5   |
quoted    |    9.0    |   12.2    |   12.2    |   12.2    |
tickets   |    -69    |    +18    |    +23    |    +28    |

Going by your pleats and the coins alone, a ticket is worth about 12.3.
If the next coin breaks it, you end on -96.9. Each it holds costs you 69.

Your quote. At what price will you trade?
  Ada buys 3 at 9.5. Bram buys 3 at 9.5. Cleo buys 3 at 9.5.

Ada quotes 12.3. (b)uy at 12.8, (s)ell at 11.8 or (p)ass?
  You pass. Bram passes. Cleo passes.

Bram quotes 11.5. (b)uy at 12.0, (s)ell at 11.0 or (p)ass?
  Trading is closed. The trades so far still stand.

Coin 12 goes on... and the bridge holds.
Coin 13 goes on... and the bridge COLLAPSES!

            /\              /\  /\  /\  /\  /\  /\  /\  /\
###########/  \            /  \/  \/  \/  \/  \/  \/  \/  \###########
                  O O O
                O O O O O
                O O O O O
                /\  /\  /\
               /  \/  \/  \
            7  [7] [1] [4]  9   5   6   6   5   5   7   6
          |    You    |    Ada    |   Bram    |   Cleo    |
round 1   |    9.0    |   12.0    |11.9 (12.1)|   12.2    |
round 2   |    9.0    |   12.3    |13.0 (13.1)|   13.5    |
round 3   |    9.0    |   12.7    |11.6 (13.0)|   13.4    |
round 4   |    9.0    |   12.5    |11.7 (12.7)|   13.0    |
round 5   |    9.0    |   12.3    |13.6 (12.6)|   12.8    |
round 6   |    9.0    |   12.3    |11.9 (12.6)|   12.7    |
round 7   |    9.0    |   12.2    |12.1 (12.4)|   12.6    |
round 8   |    9.0    |   12.2    |12.2 (12.4)|   12.2    |
round 9   |    9.0    |   12.3    |           |           |
          |-----------|-----------|-----------|-----------|
tickets   |    -78    |    +21    |    +26    |    +31    |
cash      |  +747.6   |  -183.0   |  -251.2   |  -313.4   |
profit    |  -188.4   |   +69.0   |   +60.8   |   +58.6   |

After each bluff, in brackets, is what the rival really thought.
It held 12 coins, so each ticket pays 12 points.
Ada wins with +69.0. You end on -188.4.

Standings after 3 of 3 bridges:
  1. Bram     +69.4
  2. Ada      +66.4
  3. Cleo     +29.1
  4. You     -164.9

You left the match, so nobody wins it.
To play this match again, add --bridges 3 --seed 1016
