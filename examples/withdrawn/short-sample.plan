ALL PLATES

SUPPLIES (µL)
Tube         Drawn  Unusable  Needed  Have
water           92        10     102     -
master-mix     120        10     130     -
trout-assay     12        10      22     -
ford             6         5      11    50
mill             6         5      11    50

TIPS
P10     12
P200     6
In all  18

PLATE 1 OF 2

PLATE MAP
   1      2      3      4
A  -      -      -      ford
                        trout
B  ford   ford   BLANK  BLANK
   trout  trout  trout  trout

TRANSFERS
Step  From         To     µL  Pipette  Tip   Strokes

Make 108 µL of mix 1 in an empty tube, and vortex it at the end.
   1  master-mix   mix 1  60  P200     new
   2  water        mix 1  42  P200     new
   3  trout-assay  mix 1   6  P10      new

Put the reagents in the wells.
   4  mix 1        A4     18  P200     new
   5  mix 1        B1     18  P200     same
   6  mix 1        B2     18  P200     same
   7  mix 1        B3     18  P200     same
   8  mix 1        B4     18  P200     same
   9  water        B3      2  P10      new
  10  water        B4      2  P10      new

Cover any blanks and put the reagents away. Then add the samples.
  11  ford         A4      2  P10      new
  12  ford         B1      2  P10      new
  13  ford         B2      2  P10      new

TIPS
P10     6
P200    3
In all  9

PLATE 2 OF 2

PLATE MAP
   1      2      3      4
A  mill   mill   mill   -
   trout  trout  trout
B  -      -      BLANK  BLANK
                 trout  trout

TRANSFERS
Step  From         To     µL  Pipette  Tip   Strokes

Make 108 µL of mix 2 in an empty tube, and vortex it at the end.
   1  master-mix   mix 2  60  P200     new
   2  water        mix 2  42  P200     new
   3  trout-assay  mix 2   6  P10      new

Put the reagents in the wells.
   4  mix 2        A1     18  P200     new
   5  mix 2        A2     18  P200     same
   6  mix 2        A3     18  P200     same
   7  mix 2        B3     18  P200     same
   8  mix 2        B4     18  P200     same
   9  water        B3      2  P10      new
  10  water        B4      2  P10      new

Cover any blanks and put the reagents away. Then add the samples.
  11  mill         A1      2  P10      new
  12  mill         A2      2  P10      new
  13  mill         A3      2  P10      new

TIPS
P10     6
P200    3
In all  9
