ALL PLATES

SUPPLIES (µL)
Tube         Drawn  Unusable  Needed  Have
water           88        10      98     -
master-mix     120        10     130     -
trout-assay     12        10      22     -
weir             6        10      16     -
ford             6        10      16     -
pos              4        10      14     -

TIPS
P10     12
P200     6
In all  18

PLATE 1 OF 2

PLATE MAP
   1      2      3      4
A  pos    weir   weir   weir
   trout  trout  trout  trout
B  ford   ford   ford   BLANK
   trout  trout  trout  trout

TRANSFERS
Step  From         To     µL  Pipette  Tip   Strokes

Make 162 µL of mix 1 in an empty tube, and vortex it at the end.
   1  master-mix   mix 1  90  P200     new
   2  water        mix 1  63  P200     new
   3  trout-assay  mix 1   9  P10      new

Put the reagents in the wells.
   4  mix 1        A1     18  P200     new
   5  mix 1        A2     18  P200     same
   6  mix 1        A3     18  P200     same
   7  mix 1        A4     18  P200     same
   8  mix 1        B1     18  P200     same
   9  mix 1        B2     18  P200     same
  10  mix 1        B3     18  P200     same
  11  mix 1        B4     18  P200     same
  12  water        B4      2  P10      new

Cover any blanks and put the reagents away. Then add the samples.
  13  weir         A2      2  P10      new
  14  weir         A3      2  P10      new
  15  weir         A4      2  P10      new
  16  ford         B1      2  P10      new
  17  ford         B2      2  P10      new
  18  ford         B3      2  P10      new

Cover the samples' wells. Then add the controls.
  19  pos          A1      2  P10      new

TIPS
P10      9
P200     3
In all  12

PLATE 2 OF 2

PLATE MAP
   1      2  3  4
A  pos    -  -  -
   trout
B  -      -  -  BLANK
                trout

TRANSFERS
Step  From         To     µL  Pipette  Tip   Strokes

Make 54 µL of mix 2 in an empty tube, and vortex it at the end.
   1  master-mix   mix 2  30  P200     new
   2  water        mix 2  21  P200     new
   3  trout-assay  mix 2   3  P10      new

Put the reagents in the wells.
   4  mix 2        A1     18  P200     new
   5  mix 2        B4     18  P200     same
   6  water        B4      2  P10      new

Cover any blanks and put the reagents away. Then add the controls.
   7  pos          A1      2  P10      new

TIPS
P10     3
P200    3
In all  6
