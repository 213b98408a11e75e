PLATE MAP
   1      2      3      4
A  weir   weir   weir   -
   trout  trout  trout
B  -      -      mill   mill
                 trout  trout
C  mill   -      BLANK  BLANK
   trout         trout  trout

SUPPLIES (µL)
Tube         Drawn  Unusable  Needed  Have
water           67        10      77     -
master-mix      90        10     100     -
trout-assay      9        10      19     -
weir             6        10      16     -
mill             6        10      16     -

TRANSFERS
Step  From         To     µL  Pipette  Tip   Strokes

Make 162 µL of mix 1 in an empty tube, and vortex it at the end.
   1  master-mix   mix 1  90  P200     new
   2  water        mix 1  63  P200     new
   3  trout-assay  mix 1   9  P10      new

Put the reagents in the wells.
   4  mix 1        A1     18  P200     new
   5  mix 1        A2     18  P200     same
   6  mix 1        A3     18  P200     same
   7  mix 1        B3     18  P200     same
   8  mix 1        B4     18  P200     same
   9  mix 1        C1     18  P200     same
  10  mix 1        C3     18  P200     same
  11  mix 1        C4     18  P200     same
  12  water        C3      2  P10      new
  13  water        C4      2  P10      new

Cover any blanks and put the reagents away. Then add the samples.
  14  weir         A1      2  P10      new
  15  weir         A2      2  P10      new
  16  weir         A3      2  P10      new
  17  mill         B3      2  P10      new
  18  mill         B4      2  P10      new
  19  mill         C1      2  P10      new

TIPS
P10      9
P200     3
In all  12
