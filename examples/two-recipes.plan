ALL PLATES

SUPPLIES (µL)
Tube         Drawn  Unusable  Needed  Have
water          172        10     182     -
master-mix     240        10     250     -
trout-assay     12        10      22     -
eel-assay       12        10      22     -
trout-dna        2        10      12     -
eel-dna          2        10      12     -
weir            12         5      17    17
ford            12         5      17    17
mill            12         5      17    17

TIPS
P10     22
P200     8
In all  30

PLATE 1 OF 2

PLATE MAP
   1          2      3      4      5
A  trout-dna  weir   weir   weir   ford
   trout      trout  trout  trout  trout
B  ford       ford   mill   mill   mill
   trout      trout  trout  trout  trout
C  -          -      -      -      BLANK
                                   trout

TRANSFERS
Step  From         To      µL  Pipette  Tip   Strokes

Make 216 µL of mix 1 in an empty tube, and vortex it at the end.
   1  master-mix   mix 1  120  P200     new
   2  water        mix 1   84  P200     new
   3  trout-assay  mix 1   12  P200     new

Put the reagents in the wells.
   4  mix 1        A1      18  P200     new
   5  mix 1        A2      18  P200     same
   6  mix 1        A3      18  P200     same
   7  mix 1        A4      18  P200     same
   8  mix 1        A5      18  P200     same
   9  mix 1        B1      18  P200     same
  10  mix 1        B2      18  P200     same
  11  mix 1        B3      18  P200     same
  12  mix 1        B4      18  P200     same
  13  mix 1        B5      18  P200     same
  14  mix 1        C5      18  P200     same
  15  water        C5       2  P10      new

Cover any blanks and put the reagents away. Then add the samples.
  16  weir         A2       2  P10      new
  17  weir         A3       2  P10      new
  18  weir         A4       2  P10      new
  19  ford         A5       2  P10      new
  20  ford         B1       2  P10      new
  21  ford         B2       2  P10      new
  22  mill         B3       2  P10      new
  23  mill         B4       2  P10      new
  24  mill         B5       2  P10      new

Cover the samples' wells. Then add the controls.
  25  trout-dna    A1       2  P10      new

TIPS
P10     11
P200     4
In all  15

PLATE 2 OF 2

PLATE MAP
   1        2     3     4     5
A  eel-dna  weir  weir  weir  ford
   eel      eel   eel   eel   eel
B  ford     ford  mill  mill  mill
   eel      eel   eel   eel   eel
C  -        -     -     -     BLANK
                              eel

TRANSFERS
Step  From        To      µL  Pipette  Tip   Strokes

Make 216 µL of mix 2 in an empty tube, and vortex it at the end.
   1  master-mix  mix 2  120  P200     new
   2  water       mix 2   84  P200     new
   3  eel-assay   mix 2   12  P200     new

Put the reagents in the wells.
   4  mix 2       A1      18  P200     new
   5  mix 2       A2      18  P200     same
   6  mix 2       A3      18  P200     same
   7  mix 2       A4      18  P200     same
   8  mix 2       A5      18  P200     same
   9  mix 2       B1      18  P200     same
  10  mix 2       B2      18  P200     same
  11  mix 2       B3      18  P200     same
  12  mix 2       B4      18  P200     same
  13  mix 2       B5      18  P200     same
  14  mix 2       C5      18  P200     same
  15  water       C5       2  P10      new

Cover any blanks and put the reagents away. Then add the samples.
  16  weir        A2       2  P10      new
  17  weir        A3       2  P10      new
  18  weir        A4       2  P10      new
  19  ford        A5       2  P10      new
  20  ford        B1       2  P10      new
  21  ford        B2       2  P10      new
  22  mill        B3       2  P10      new
  23  mill        B4       2  P10      new
  24  mill        B5       2  P10      new

Cover the samples' wells. Then add the controls.
  25  eel-dna     A1       2  P10      new

TIPS
P10     11
P200     4
In all  15
