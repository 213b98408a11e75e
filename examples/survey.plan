PLATE MAP
   1      2      3      4      5      6      7     8     9     10    11     12
A  weir   weir   ford   ford   mill   mill   weir  weir  ford  ford  mill   mill
   trout  trout  trout  trout  trout  trout  eel   eel   eel   eel   eel    eel
B  -      -      -      -      -      -      -     -     -     -     -      -
C  -      -      -      -      -      -      -     -     -     -     -      -
D  -      -      -      -      -      -      -     -     -     -     -      -
E  -      -      -      -      -      -      -     -     -     -     -      -
F  -      -      -      -      -      -      -     -     -     -     -      -
G  -      -      -      -      -      -      -     -     -     -     -      -
H  -      -      -      -      -      -      -     -     -     -     BLANK  BLANK
                                                                     trout  eel

SUPPLIES (µL)
Tube           Drawn  Unusable  Needed  Have
water          98.35        10  108.35     -
bsa              6.8        10    16.8     -
trout-primers   14.4        10    24.4     -
eel-primers     14.4        10    24.4     -
master-mix       170        20     190  1000
trout-probe        2         3       5    25
eel-probe          2         3       5    25
weir               8         5      13    50
ford               8         5      13    50
mill               8         5      13    50

TRANSFERS
Step  From           To        µL  Pipette  Tip   Strokes

Make 271.15 µL of mix 1 in an empty tube, and vortex it at the end.
   1  master-mix     mix 1    170  P200     new
   2  water          mix 1  94.35  P200     new
   3  bsa            mix 1    6.8  P10      new

Make 144 µL of mix 2 in an empty tube, and vortex it at the end.
   4  mix 1          mix 2  127.6  P200     new
   5  trout-primers  mix 2   14.4  P20      new
   6  trout-probe    mix 2      2  P10      new

Make 144 µL of mix 3 in an empty tube, and vortex it at the end.
   7  mix 1          mix 3  127.6  P200     new
   8  eel-primers    mix 3   14.4  P20      new
   9  eel-probe      mix 3      2  P10      new

Put the reagents in the wells.
  10  mix 2          A1        18  P20      new
  11  mix 2          A2        18  P20      same
  12  mix 2          A3        18  P20      same
  13  mix 2          A4        18  P20      same
  14  mix 2          A5        18  P20      same
  15  mix 2          A6        18  P20      same
  16  mix 2          H11       18  P20      same
  17  mix 3          A7        18  P20      new
  18  mix 3          A8        18  P20      same
  19  mix 3          A9        18  P20      same
  20  mix 3          A10       18  P20      same
  21  mix 3          A11       18  P20      same
  22  mix 3          A12       18  P20      same
  23  mix 3          H12       18  P20      same
  24  water          H11        2  P10      new
  25  water          H12        2  P10      new

Cover any blanks and put the reagents away. Then add the samples.
  26  weir           A1         2  P10      new
  27  weir           A2         2  P10      new
  28  weir           A7         2  P10      new
  29  weir           A8         2  P10      new
  30  ford           A3         2  P10      new
  31  ford           A4         2  P10      new
  32  ford           A9         2  P10      new
  33  ford           A10        2  P10      new
  34  mill           A5         2  P10      new
  35  mill           A6         2  P10      new
  36  mill           A11        2  P10      new
  37  mill           A12        2  P10      new

TIPS
P10     17
P20      4
P200     4
In all  25
