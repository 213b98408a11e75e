plate 1 x 4 wells of 200 uL
pipette P10 from 0.5 uL to 10 uL
pipette P200 from 20 uL to 200 uL
tubes of 1.5 mL unusable 10 uL
ingredient water, buffer, probe
sample upper-tweed-below-the-old-weir-2027, upper-tweed-above-the-old-ford-2027
recipe trout
  water 100 uL
  buffer 1 uL
  probe 0.03 uL
  sample 2 uL
test upper-tweed-below-the-old-weir-2027 with trout repeats 2
test upper-tweed-above-the-old-ford-2027 with trout
blank water with trout
