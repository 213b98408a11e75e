PLATE MAP
   1      2      3      4
A  weir   ford   weir   ford
   trout  trout  big    big
B  mill   -      BLANK  BLANK
   big           trout  big

SUPPLIES (µL)
Tube         Drawn  Unusable  Needed  Have
water           46        10      56     -
master-mix      90        10     100     -
trout-assay     18        10      28     -
weir             7        10      17     -
ford             7        10      17     -
mill             5        10      15     -

TRANSFERS
Step  From         To     µL  Pipette  Tip   Strokes

Make 75 µL of mix 1 in an empty tube, and vortex it at the end.
   1  master-mix   mix 1  50  P200     new
   2  water        mix 1  15  P20      new
   3  trout-assay  mix 1  10  P20      new

Make 72 µL of mix 2 in an empty tube, and vortex it at the end.
   4  master-mix   mix 2  40  P200     new
   5  water        mix 2  24  P200     new
   6  trout-assay  mix 2   8  P20      new

Put the reagents in the wells.
   7  mix 2        A1     18  P20      new
   8  mix 2        A2     18  P20      same
   9  mix 2        B3     18  P20      same
  10  mix 1        A3     15  P20      new
  11  mix 1        A4     15  P20      same
  12  mix 1        B1     15  P20      same
  13  mix 1        B4     15  P20      same
  14  water        B3      2  P20      new
  15  water        B4      5  P20      new

Cover any blanks and put the reagents away. Then add the samples.
  16  weir         A1      2  P20      new
  17  weir         A3      5  P20      new
  18  ford         A2      2  P20      new
  19  ford         A4      5  P20      new
  20  mill         B1      5  P20      new

TIPS
P20     12
P200     3
In all  15
