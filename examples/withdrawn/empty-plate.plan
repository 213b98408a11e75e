ALL PLATES

SUPPLIES (µL)
Tube         Drawn  Unusable  Needed  Have
water           56        10      66     -
master-mix      80        10      90     -
trout-assay      8        10      18     -
weir             6        10      16     -
mill             6        10      16     -

TIPS
P10      8
P200     6
In all  14

PLATE 1 OF 3

PLATE MAP
   1      2
A  weir   weir
   trout  trout
B  weir   -
   trout

TRANSFERS
Step  From         To     µL  Pipette  Tip   Strokes

Make 72 µL of mix 1 in an empty tube, and vortex it at the end.
   1  master-mix   mix 1  40  P200     new
   2  water        mix 1  28  P200     new
   3  trout-assay  mix 1   4  P10      new

Put the reagents in the wells.
   4  mix 1        A1     18  P200     new
   5  mix 1        A2     18  P200     same
   6  mix 1        B1     18  P200     same

Cover any blanks and put the reagents away. Then add the samples.
   7  weir         A1      2  P10      new
   8  weir         A2      2  P10      new
   9  weir         B1      2  P10      new

TIPS
P10     4
P200    3
In all  7

PLATE 2 OF 3

PLATE MAP
   1  2
A  -  -
B  -  -

TRANSFERS
Step  From  To  µL  Pipette  Tip  Strokes

TIPS
P10     0
P200    0
In all  0

PLATE 3 OF 3

PLATE MAP
   1      2
A  mill   mill
   trout  trout
B  mill   -
   trout

TRANSFERS
Step  From         To     µL  Pipette  Tip   Strokes

Make 72 µL of mix 2 in an empty tube, and vortex it at the end.
   1  master-mix   mix 2  40  P200     new
   2  water        mix 2  28  P200     new
   3  trout-assay  mix 2   4  P10      new

Put the reagents in the wells.
   4  mix 2        A1     18  P200     new
   5  mix 2        A2     18  P200     same
   6  mix 2        B1     18  P200     same

Cover any blanks and put the reagents away. Then add the samples.
   7  mill         A1      2  P10      new
   8  mill         A2      2  P10      new
   9  mill         B1      2  P10      new

TIPS
P10     4
P200    3
In all  7
