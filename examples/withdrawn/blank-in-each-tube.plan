PLATE MAP
   1      2      3      4      5     6      7      8
A  weir   weir   weir   weir   -     -      -      -
   trout  trout  trout  trout
B  mill   mill   mill   mill   weir  weir   weir   weir
   trout  trout  trout  trout  a     a      a      a
C  -      -      -      -      mill  mill   mill   mill
                               a     a      a      a
D  weir   weir   weir   weir   -     -      -      -
   b      b      b      b
E  mill   mill   mill   mill   -     BLANK  BLANK  BLANK
   b      b      b      b            trout  a      b

SUPPLIES (µL)
Tube         Drawn  Unusable  Needed  Have
water        330.3        10   340.3     -
master-mix     470        10     480     -
dye            4.7        10    14.7     -
trout-assay     47        10      57     -
weir            24        10      34     -
mill            24        10      34     -

TRANSFERS
Step  From         To        µL  Pipette  Tip   Strokes

Make 486 µL of mix 1 in an empty tube, and vortex it at the end.
   1  master-mix   mix 1    270  P200     new   2 x 135
   2  water        mix 1  186.3  P200     new
   3  trout-assay  mix 1     27  P200     new
   4  dye          mix 1    2.7  P20      new

Make 360 µL of mix 2 in an empty tube, and vortex it at the end.
   5  master-mix   mix 2    200  P200     new
   6  water        mix 2    138  P200     new
   7  trout-assay  mix 2     20  P20      new
   8  dye          mix 2      2  P20      new

Put the reagents in the wells.
   9  mix 1        A1        18  P20      new
  10  mix 1        A2        18  P20      same
  11  mix 1        A3        18  P20      same
  12  mix 1        A4        18  P20      same
  13  mix 1        B1        18  P20      same
  14  mix 1        B2        18  P20      same
  15  mix 1        B3        18  P20      same
  16  mix 1        B4        18  P20      same
  17  mix 1        B5        18  P20      same
  18  mix 1        B6        18  P20      same
  19  mix 1        B7        18  P20      same
  20  mix 1        B8        18  P20      same
  21  mix 1        C5        18  P20      same
  22  mix 1        C6        18  P20      same
  23  mix 1        C7        18  P20      same
  24  mix 1        C8        18  P20      same
  25  mix 1        E6        18  P20      same
  26  mix 1        E7        18  P20      same
  27  mix 2        D1        18  P20      new
  28  mix 2        D2        18  P20      same
  29  mix 2        D3        18  P20      same
  30  mix 2        D4        18  P20      same
  31  mix 2        E1        18  P20      same
  32  mix 2        E2        18  P20      same
  33  mix 2        E3        18  P20      same
  34  mix 2        E4        18  P20      same
  35  mix 2        E8        18  P20      same
  36  water        E6         2  P20      new
  37  water        E7         2  P20      new
  38  water        E8         2  P20      new

Cover any blanks and put the reagents away. Then add the samples.
  39  weir         A1         2  P20      new
  40  weir         A2         2  P20      new
  41  weir         A3         2  P20      new
  42  weir         A4         2  P20      new
  43  weir         B5         2  P20      new
  44  weir         B6         2  P20      new
  45  weir         B7         2  P20      new
  46  weir         B8         2  P20      new
  47  weir         D1         2  P20      new
  48  weir         D2         2  P20      new
  49  weir         D3         2  P20      new
  50  weir         D4         2  P20      new
  51  mill         B1         2  P20      new
  52  mill         B2         2  P20      new
  53  mill         B3         2  P20      new
  54  mill         B4         2  P20      new
  55  mill         C5         2  P20      new
  56  mill         C6         2  P20      new
  57  mill         C7         2  P20      new
  58  mill         C8         2  P20      new
  59  mill         E1         2  P20      new
  60  mill         E2         2  P20      new
  61  mill         E3         2  P20      new
  62  mill         E4         2  P20      new

TIPS
P20     32
P200     5
In all  37
