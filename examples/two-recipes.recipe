plate 3 x 5 wells of 200 uL
plates up to 2
pipette P10 from 0.5 uL to 10 uL
pipette P200 from 10 uL to 200 uL
tubes of 1.5 mL unusable 10 uL
ingredient water, master-mix, trout-assay, eel-assay
sample trout-dna, eel-dna
sample weir, ford, mill have 17 uL unusable 5 uL
recipe qpcr
  master-mix 10 uL
  sample 2 uL
  water to 20 uL
recipe trout from qpcr
  trout-assay 1 uL
recipe eel from qpcr
  eel-assay 1 uL
test all with trout, eel repeats 3
control trout-dna with trout
control eel-dna with eel
blank water with trout, eel
