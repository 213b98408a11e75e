plate 2 x 4 wells of 200 uL
pipette P20 from 2 uL to 20 uL
pipette P200 from 20 uL to 200 uL
tubes of 1.5 mL unusable 10 uL
ingredient water, master-mix, dye, trout-assay, eel-assay
sample weir, ford
recipe trout
  master-mix 10 uL
  trout-assay 2 uL
  sample 2 uL
  water to 20 uL
recipe big from trout
  sample 5 uL
test all with trout
sample mill
test all with big
blank water with trout, big
