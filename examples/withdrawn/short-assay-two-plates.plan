ALL PLATES

SUPPLIES (µL)
Tube         Drawn  Unusable  Needed  Have
water          278        10     288     -
master-mix     400        10     410     -
dye              4        10      14     -
eel-assay       20        10      30     -
trout-assay     11        10      21    25
weir             6        10      16     -
mill            12        10      22     -

TIPS
P20     16
P200     5
In all  21

PLATE 1 OF 2

PLATE MAP
   1      2      3      4      5
A  weir   weir   weir   -      -
   trout  trout  trout
B  -      mill   mill   mill   -
          trout  trout  trout
C  -      -      -      -      BLANK
                               trout

TRANSFERS
Step  From         To      µL  Pipette  Tip   Strokes

Make 340 µL of mix 1 in an empty tube, and vortex it at the end.
   1  master-mix   mix 1  200  P200     new
   2  water        mix 1  138  P200     new
   3  dye          mix 1    2  P20      new

Make 198 µL of mix 2 in an empty tube, and vortex it at the end.
   4  mix 1        mix 2  187  P200     new
   5  trout-assay  mix 2   11  P20      new

Put the reagents in the wells.
   6  mix 2        A1      18  P20      new
   7  mix 2        A2      18  P20      same
   8  mix 2        A3      18  P20      same
   9  mix 2        B2      18  P20      same
  10  mix 2        B3      18  P20      same
  11  mix 2        B4      18  P20      same
  12  mix 2        C5      18  P20      same
  13  water        C5       2  P20      new

Cover any blanks and put the reagents away. Then add the samples.
  14  weir         A1       2  P20      new
  15  weir         A2       2  P20      new
  16  weir         A3       2  P20      new
  17  mill         B2       2  P20      new
  18  mill         B3       2  P20      new
  19  mill         B4       2  P20      new

TIPS
P20     10
P200     3
In all  13

PLATE 2 OF 2

PLATE MAP
   1     2     3     4  5
A  mill  mill  mill  -  -
   eel   eel   eel
B  -     -     -     -  -
C  -     -     -     -  -

TRANSFERS
Step  From        To      µL  Pipette  Tip   Strokes

Make 360 µL of mix 3 in an empty tube, and vortex it at the end.
   1  master-mix  mix 3  200  P200     new
   2  water       mix 3  138  P200     new
   3  eel-assay   mix 3   20  P20      new
   4  dye         mix 3    2  P20      new

Put the reagents in the wells.
   5  mix 3       A1      18  P20      new
   6  mix 3       A2      18  P20      same
   7  mix 3       A3      18  P20      same

Cover any blanks and put the reagents away. Then add the samples.
   8  mill        A1       2  P20      new
   9  mill        A2       2  P20      new
  10  mill        A3       2  P20      new

TIPS
P20     6
P200    2
In all  8
