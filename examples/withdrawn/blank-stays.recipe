plate 1 x 4 wells of 200 uL
pipette P20 from 2 uL to 20 uL
pipette P200 from 20 uL to 200 uL
tubes of 50 uL unusable 10 uL
ingredient water, master-mix, dye, trout-assay, eel-assay
sample ford, weir
recipe qpcr
  master-mix 10 uL
  dye 1 uL
  sample 2 uL
  water to 20 uL
recipe trout from qpcr
  trout-assay 2 uL
recipe eel from qpcr
  eel-assay 2 uL
test all with trout
test ford with eel
blank water with trout
withdraw ford
