PLATE MAP
   1      2      3  4
A  weir   ford   -  -
   trout  trout
B  -      -      -  BLANK
                    trout

SUPPLIES (µL)
Tube         Drawn  Unusable  Needed  Have
water           26        10      36     -
master-mix      40        10      50     -
trout-assay      8        10      18     -
weir             2        10      12     -
ford             2        10      12     -

TRANSFERS
Step  From         To     µL  Pipette  Tip   Strokes

Make 72 µL of mix 1 in an empty tube, and vortex it at the end.
   1  master-mix   mix 1  40  P200     new
   2  water        mix 1  24  P200     new
   3  trout-assay  mix 1   8  P20      new

Put the reagents in the wells.
   4  mix 1        A1     18  P20      new
   5  mix 1        A2     18  P20      same
   6  mix 1        B4     18  P20      same
   7  water        B4      2  P20      new

Cover any blanks and put the reagents away. Then add the samples.
   8  weir         A1      2  P20      new
   9  ford         A2      2  P20      new

TIPS
P20     5
P200    2
In all  7
