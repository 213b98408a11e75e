ALL PLATES

SUPPLIES (µL)
Tube        Drawn  Unusable  Needed  Have
water           6        10      16     -
trout-kit      72        10      82     -
eel-kit        36        10      46     -
pike-kit       18        10      28     -
weir            4        10      14     -
trout-dna       2        10      12     -
eel-tissue      2        10      12     -

TIPS
P20     10
In all  10

PLATE 1 OF 2

PLATE MAP
   1          2      3
A  trout-dna  weir   weir
   trout      trout  trout
B  -          BLANK  BLANK
              trout  pike

TRANSFERS
Step  From       To  µL  Pipette  Tip   Strokes

Put the reagents in the wells.
   1  trout-kit  A1  18  P20      new
   2  trout-kit  A2  18  P20      same
   3  trout-kit  A3  18  P20      same
   4  trout-kit  B2  18  P20      same
   5  pike-kit   B3  18  P20      new
   6  water      B2   2  P20      new
   7  water      B3   2  P20      new

Cover any blanks and put the reagents away. Then add the samples.
   8  weir       A2   2  P20      new
   9  weir       A3   2  P20      new

Cover the samples' wells. Then add the controls.
  10  trout-dna  A1   2  P20      new

TIPS
P20     7
In all  7

PLATE 2 OF 2

PLATE MAP
   1  2           3
A  -  eel-tissue  -
      eel
B  -  -           BLANK
                  eel

TRANSFERS
Step  From        To  µL  Pipette  Tip   Strokes

Put the reagents in the wells.
   1  eel-kit     A2  18  P20      new
   2  eel-kit     B3  18  P20      same
   3  water       B3   2  P20      new

Cover any blanks and put the reagents away. Then add the controls.
   4  eel-tissue  A2   2  P20      new

TIPS
P20     3
In all  3
