PLATE MAP
   1  2      3  4
A  -  weir   -  BLANK
      trout     trout

SUPPLIES (µL)
Tube         Drawn  Unusable  Needed  Have
water           32        10      42     -
master-mix      60        10      70     -
dye              6        10      16     -
trout-assay      4        10      14     -
weir             2        10      12     -

TRANSFERS
Step  From         To     µL  Pipette  Tip   Strokes

Make 48 µL of mix 1 in an empty tube, and vortex it at the end.
   1  master-mix   mix 1  30  P200     new
   2  water        mix 1  15  P20      new
   3  dye          mix 1   3  P20      new

Make 48 µL of mix 2 in an empty tube, and vortex it at the end.
   4  master-mix   mix 2  30  P200     new
   5  water        mix 2  15  P20      new
   6  dye          mix 2   3  P20      new

Put the reagents in the wells.
   7  mix 1        A4     16  P20      new
   8  trout-assay  A2      2  P20      new
   9  trout-assay  A4      2  P20      same
  10  mix 2        A2     16  P20      new
  11  water        A4      2  P20      new

Cover any blanks and put the reagents away. Then add the samples.
  12  weir         A2      2  P20      new

TIPS
P20      9
P200     2
In all  11
