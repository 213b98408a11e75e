plate 2 x 4 wells of 200 uL
plates up to 4
pipette P10 from 0.5 uL to 10 uL
pipette P200 from 10 uL to 200 uL
tubes of 1.5 mL unusable 10 uL
ingredient water, master-mix, trout-assay
sample weir, ford, mill, pos
recipe qpcr
  master-mix 10 uL
  sample 2 uL
  water to 20 uL
recipe trout from qpcr
  trout-assay 1 uL
test all with trout repeats 3
control pos with trout
blank water with trout
withdraw mill
