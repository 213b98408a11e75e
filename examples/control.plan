PLATE MAP
   1          2          3      4
A  trout-dna  trout-dna  weir   weir
   trout      trout      trout  trout
B  ford       ford       -      BLANK
   trout      trout             trout

SUPPLIES (µL)
Tube         Drawn  Unusable  Needed  Have
water           58        10      68     -
master-mix      80        10      90     -
trout-assay      8        10      18     -
trout-dna        4        10      14     -
weir             4        10      14     -
ford             4        10      14     -

TRANSFERS
Step  From         To     µL  Pipette  Tip   Strokes

Make 144 µL of mix 1 in an empty tube, and vortex it at the end.
   1  master-mix   mix 1  80  P200     new
   2  water        mix 1  56  P200     new
   3  trout-assay  mix 1   8  P10      new

Put the reagents in the wells.
   4  mix 1        A1     18  P200     new
   5  mix 1        A2     18  P200     same
   6  mix 1        A3     18  P200     same
   7  mix 1        A4     18  P200     same
   8  mix 1        B1     18  P200     same
   9  mix 1        B2     18  P200     same
  10  mix 1        B4     18  P200     same
  11  water        B4      2  P10      new

Cover any blanks and put the reagents away. Then add the samples.
  12  weir         A3      2  P10      new
  13  weir         A4      2  P10      new
  14  ford         B1      2  P10      new
  15  ford         B2      2  P10      new

Cover the samples' wells. Then add the controls.
  16  trout-dna    A1      2  P10      new
  17  trout-dna    A2      2  P10      new

TIPS
P10      8
P200     3
In all  11
