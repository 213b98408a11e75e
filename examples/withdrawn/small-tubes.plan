PLATE MAP
   1      2      3      4
A  -      -      -      ford
                        trout
B  ford   ford   mill   mill
   trout  trout  trout  trout
C  mill   -      BLANK  BLANK
   trout         trout  trout

SUPPLIES (µL)
Tube         Drawn  Unusable  Needed  Have
water           74        10      84     -
master-mix     100        10     110     -
trout-assay     10        10      20     -
ford             6        10      16     -
mill             6        10      16     -

TRANSFERS
Step  From         To     µL  Pipette  Tip   Strokes

Make 108 µL of mix 1 in an empty tube, and vortex it at the end.
   1  master-mix   mix 1  60  P200     new
   2  water        mix 1  42  P200     new
   3  trout-assay  mix 1   6  P10      new

Make 72 µL of mix 2 in an empty tube, and vortex it at the end.
   4  master-mix   mix 2  40  P200     new
   5  water        mix 2  28  P200     new
   6  trout-assay  mix 2   4  P10      new

Put the reagents in the wells.
   7  mix 1        A4     18  P200     new
   8  mix 1        B1     18  P200     same
   9  mix 1        B2     18  P200     same
  10  mix 1        B3     18  P200     same
  11  mix 1        C3     18  P200     same
  12  mix 2        B4     18  P200     new
  13  mix 2        C1     18  P200     same
  14  mix 2        C4     18  P200     same
  15  water        C3      2  P10      new
  16  water        C4      2  P10      new

Cover any blanks and put the reagents away. Then add the samples.
  17  ford         A4      2  P10      new
  18  ford         B1      2  P10      new
  19  ford         B2      2  P10      new
  20  mill         B3      2  P10      new
  21  mill         B4      2  P10      new
  22  mill         C1      2  P10      new

TIPS
P10     10
P200     6
In all  16
