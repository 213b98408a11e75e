# Three river samples, tested for trout and eel.
plate 8 x 12 wells of 200 uL
pipette P10 from 0.5 uL to 10 uL
pipette P20 from 2 uL to 20 uL
pipette P200 from 20 uL to 200 uL
tubes of 1.5 mL unusable 10 uL
spare 5%

ingredient water, bsa, trout-primers, eel-primers
ingredient master-mix have 1 mL unusable 20 uL
ingredient trout-probe, eel-probe have 25 uL unusable 3 uL
sample weir, ford, mill have 50 uL unusable 5 uL

recipe qpcr
  master-mix 10 uL
  bsa 0.4 uL
  sample 2 uL
  water to 20 uL

recipe trout from qpcr
  trout-primers 1.8 uL
  trout-probe 0.25 uL

recipe eel from qpcr
  eel-primers 1.8 uL
  eel-probe 0.25 uL

test all with trout, eel repeats 2
blank water with trout, eel
