ALL PLATES

SUPPLIES (µL)
Tube         Drawn  Unusable  Needed  Have
water          102        10     112     -
master-mix     140        10     150     -
trout-assay     14        10      24     -
weir             4        10      14     -
ford            12        10      22     -
mill             2        10      12     -

TIPS
P10     14
P200     9
In all  23

PLATE 1 OF 2

PLATE MAP
   1      2      3  4
A  weir   weir   -  -
   trout  trout
B  -      -      -  BLANK
                    trout

TRANSFERS
Step  From         To     µL  Pipette  Tip   Strokes

Make 72 µL of mix 1 in an empty tube, and vortex it at the end.
   1  master-mix   mix 1  40  P200     new
   2  water        mix 1  28  P200     new
   3  trout-assay  mix 1   4  P10      new

Put the reagents in the wells.
   4  mix 1        A1     18  P200     new
   5  mix 1        A2     18  P200     same
   6  mix 1        B4     18  P200     same
   7  water        B4      2  P10      new

Cover any blanks and put the reagents away. Then add the samples.
   8  weir         A1      2  P10      new
   9  weir         A2      2  P10      new

TIPS
P10     4
P200    3
In all  7

PLATE 2 OF 2

PLATE MAP
   1      2      3      4
A  ford   ford   ford   ford
   trout  trout  trout  trout
B  ford   ford   mill   BLANK
   trout  trout  trout  trout

TRANSFERS
Step  From         To     µL  Pipette  Tip   Strokes

Make 90 µL of mix 2 in an empty tube, and vortex it at the end.
   1  master-mix   mix 2  50  P200     new
   2  water        mix 2  35  P200     new
   3  trout-assay  mix 2   5  P10      new

Make 90 µL of mix 3 in an empty tube, and vortex it at the end.
   4  master-mix   mix 3  50  P200     new
   5  water        mix 3  35  P200     new
   6  trout-assay  mix 3   5  P10      new

Put the reagents in the wells.
   7  mix 2        A1     18  P200     new
   8  mix 2        A2     18  P200     same
   9  mix 2        A3     18  P200     same
  10  mix 2        B4     18  P200     same
  11  mix 3        A4     18  P200     new
  12  mix 3        B1     18  P200     same
  13  mix 3        B2     18  P200     same
  14  mix 3        B3     18  P200     same
  15  water        B4      2  P10      new

Cover any blanks and put the reagents away. Then add the samples.
  16  ford         A1      2  P10      new
  17  ford         A2      2  P10      new
  18  ford         A3      2  P10      new
  19  ford         A4      2  P10      new
  20  ford         B1      2  P10      new
  21  ford         B2      2  P10      new
  22  mill         B3      2  P10      new

TIPS
P10     10
P200     6
In all  16
