PLATE MAP
   1         2         3      4      5      6
A  fish-dna  fish-dna  weir   weir   -      -
   trout     eel       trout  trout
B  mill      mill      -      -      weir   weir
   trout     trout                   eel    eel
C  -         -         mill   mill   -      -
                       eel    eel
D  -         -         -      -      BLANK  BLANK
                                     trout  eel

SUPPLIES (µL)
Tube         Drawn  Unusable  Needed  Have
water          102        10     112     -
master-mix     140        10     150     -
trout-assay      7        10      17     -
eel-assay        7        10      17     -
weir             8        10      18     -
mill             8        10      18     -
fish-dna         4        10      14     -

TRANSFERS
Step  From         To     µL  Pipette  Tip   Strokes

Make 126 µL of mix 1 in an empty tube, and vortex it at the end.
   1  master-mix   mix 1  70  P200     new
   2  water        mix 1  49  P200     new
   3  trout-assay  mix 1   7  P10      new

Make 126 µL of mix 2 in an empty tube, and vortex it at the end.
   4  master-mix   mix 2  70  P200     new
   5  water        mix 2  49  P200     new
   6  eel-assay    mix 2   7  P10      new

Put the reagents in the wells.
   7  mix 1        A1     18  P200     new
   8  mix 1        A3     18  P200     same
   9  mix 1        A4     18  P200     same
  10  mix 1        B1     18  P200     same
  11  mix 1        B2     18  P200     same
  12  mix 1        D5     18  P200     same
  13  mix 2        A2     18  P200     new
  14  mix 2        B5     18  P200     same
  15  mix 2        B6     18  P200     same
  16  mix 2        C3     18  P200     same
  17  mix 2        C4     18  P200     same
  18  mix 2        D6     18  P200     same
  19  water        D5      2  P10      new
  20  water        D6      2  P10      new

Cover any blanks and put the reagents away. Then add the samples.
  21  weir         A3      2  P10      new
  22  weir         A4      2  P10      new
  23  weir         B5      2  P10      new
  24  weir         B6      2  P10      new
  25  mill         B1      2  P10      new
  26  mill         B2      2  P10      new
  27  mill         C3      2  P10      new
  28  mill         C4      2  P10      new

Cover the samples' wells. Then add the controls.
  29  fish-dna     A1      2  P10      new
  30  fish-dna     A2      2  P10      new

TIPS
P10     14
P200     6
In all  20
