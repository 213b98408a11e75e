plate 5 x 8 wells of 200 uL
pipette P20 from 2 uL to 20 uL
pipette P200 from 20 uL to 200 uL
tubes of 500 uL unusable 10 uL
ingredient water, master-mix, dye, eel-assay
ingredient trout-assay
sample weir, ford, mill
recipe qpcr
  master-mix 10 uL
  dye 0.1 uL
  sample 2 uL
  water to 20 uL
recipe trout from qpcr
  trout-assay 1 uL
recipe eel from qpcr
  eel-assay 1 uL
recipe a from trout
recipe b from trout
test all with trout, a, b repeats 4
blank water with trout, a, b
withdraw ford
