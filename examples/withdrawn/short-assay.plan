PLATE MAP
   1      2      3      4  5  6
A  weir   weir   weir   -  -  -
   trout  trout  trout
B  mill   mill   mill   -  -  -
   trout  trout  trout
C  -      -      -      -  -  BLANK
                              trout

SUPPLIES (µL)
Tube         Drawn  Unusable  Needed  Have
water          140        10     150     -
master-mix     200        10     210     -
dye              2        10      12     -
trout-assay     11        10      21    25
weir             6        10      16     -
mill             6        10      16     -

TRANSFERS
Step  From         To      µL  Pipette  Tip   Strokes

Make 340 µL of mix 1 in an empty tube, and vortex it at the end.
   1  master-mix   mix 1  200  P200     new
   2  water        mix 1  138  P200     new
   3  dye          mix 1    2  P20      new

Make 198 µL of mix 2 in an empty tube, and vortex it at the end.
   4  mix 1        mix 2  187  P200     new
   5  trout-assay  mix 2   11  P20      new

Put the reagents in the wells.
   6  mix 2        A1      18  P20      new
   7  mix 2        A2      18  P20      same
   8  mix 2        A3      18  P20      same
   9  mix 2        B1      18  P20      same
  10  mix 2        B2      18  P20      same
  11  mix 2        B3      18  P20      same
  12  mix 2        C6      18  P20      same
  13  water        C6       2  P20      new

Cover any blanks and put the reagents away. Then add the samples.
  14  weir         A1       2  P20      new
  15  weir         A2       2  P20      new
  16  weir         A3       2  P20      new
  17  mill         B1       2  P20      new
  18  mill         B2       2  P20      new
  19  mill         B3       2  P20      new

TIPS
P20     10
P200     3
In all  13
