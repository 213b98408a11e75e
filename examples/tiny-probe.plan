PLATE MAP
   1                                    2
A  upper-tweed-below-the-old-weir-2027  upper-tweed-below-the-old-weir-2027
   trout                                trout

   3                                    4
A  upper-tweed-above-the-old-ford-2027  BLANK
   trout                                trout

SUPPLIES (µL)
Tube                                 Drawn  Unusable  Needed  Have
water                                  402        10     412     -
buffer                                  17        10      27     -
probe                                 0.51        10   10.51     -
upper-tweed-below-the-old-weir-2027      4        10      14     -
upper-tweed-above-the-old-ford-2027      2        10      12     -

TRANSFERS
Step  From                                 To       µL  Pipette  Tip   Strokes

Make 17.51 µL of mix 1 in an empty tube, and vortex it at the end.
   1  buffer                               mix 1    17  P10      new   2 x 8.5
   2  probe                                mix 1  0.51  P10      new

Put the reagents in the wells.
   3  water                                A1      100  P200     new
   4  water                                A2      100  P200     same
   5  water                                A3      100  P200     same
   6  water                                A4      100  P200     same
   7  mix 1                                A1     1.03  P10      new
   8  mix 1                                A2     1.03  P10      new
   9  mix 1                                A3     1.03  P10      new
  10  mix 1                                A4     1.03  P10      new
  11  water                                A4        2  P10      new

Cover any blanks and put the reagents away. Then add the samples.
  12  upper-tweed-below-the-old-weir-2027  A1        2  P10      new
  13  upper-tweed-below-the-old-weir-2027  A2        2  P10      new
  14  upper-tweed-above-the-old-ford-2027  A3        2  P10      new

TIPS
P10     10
P200     1
In all  11
