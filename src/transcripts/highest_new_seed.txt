COINS ON A PAPER BRIDGE

The bridge has 12 pleats, each with a hidden strength from 1 to 9. Any three
pleats in a row can carry as many coins as their strengths add up to, and the
weakest three decide when it falls. You've inspected three pleats, and so has
each rival. It starts with 3 coins, and another goes on after each round.

A ticket pays one point for each coin that the bridge finally holds. In each
round, everyone quotes a price. Each of the others may then buy a ticket from
them for 0.5 more, or sell them one for 0.5 less. You can sell tickets that
you don't have, and then you owe what they pay. The biggest profit wins.

A low quote hints at weak pleats, and your rivals read your quotes too.
  Ada quotes what she thinks, and believes what she hears.
  Bram bluffs.
  Cleo is honest, but slow to believe anyone, and only trades for a clear gain.

Type help to see this again, or quit to stop trading and watch it fall.

This is a match of 12 bridges, and the biggest total wins. An answer may be for
up to 2 tickets on the second bridge, and up to 3 after that: type b 2 or s 3.
If you quit, the match ends there, and nobody wins it.

On each bridge, everyone puts 9.0 into a pot. It goes to the round 1 quote
that's nearest to the coins finally held, and isn't counted until the collapse.

*** Bridge 1 of 12: 1 ticket an answer ***

=== Round 1: 3 coins ===

                                O O O
            /\  /\  /\  /\  /\  /\  /\  /\  /\  /\  /\  /\
###########/  \/  \/  \/  \/  \/  \/  \/  \/  \/  \/  \/  \###########
########### 2   3   5   ?   ?   ?   ?   ?   ?   ?   ?   ?  ###########
          |    You    |   Bram    |    Ada    |   Cleo    |

Going by your pleats and the coins alone, a ticket is worth about 8.7.

Your quote. At what price will you trade?
  Trading is closed. The trades so far still stand.

Coin 4 goes on... and the bridge holds.
Coin 5 goes on... and the bridge holds.
Coin 6 goes on... and the bridge holds.
Coin 7 goes on... and the bridge holds.
Coin 8 goes on... and the bridge holds.
Coin 9 goes on... and the bridge COLLAPSES!

            /\  /\  /\  /\  /\  /\              /\  /\  /\
###########/  \/  \/  \/  \/  \/  \            /  \/  \/  \###########
                                     O O O O
                                    O O O O O
                                    /\  /\  /\
                                   /  \/  \/  \
            2   3   5   5   1   5  [4] [1] [3]  8   8   6
          |    You    |   Bram    |    Ada    |   Cleo    |
          |-----------|-----------|-----------|-----------|
tickets   |     0     |     0     |     0     |     0     |
cash      |    0.0    |    0.0    |    0.0    |    0.0    |
pot       |    0.0    |    0.0    |    0.0    |    0.0    |
profit    |    0.0    |    0.0    |    0.0    |    0.0    |

It held 8 coins, so each ticket pays 8 points.
Round 1 wasn't finished, so the antes go back.
Everyone breaks even.

Standings after 1 of 12 bridges:
  1. You        0.0
  1. Ada        0.0
  1. Bram       0.0
  1. Cleo       0.0

You left the match, so nobody wins it.
To play this match again, add --bridges 12 --ante 9 --seed 999999999999999999
