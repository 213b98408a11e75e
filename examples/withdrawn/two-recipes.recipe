plate 4 x 6 wells of 200 uL
pipette P10 from 0.5 uL to 10 uL
pipette P200 from 10 uL to 200 uL
tubes of 1.5 mL unusable 10 uL
ingredient water, master-mix, trout-assay, eel-assay
sample weir, ford, mill, lock, fish-dna
recipe qpcr
  master-mix 10 uL
  sample 2 uL
  water to 20 uL
recipe trout from qpcr
  trout-assay 1 uL
recipe eel from qpcr
  eel-assay 1 uL
withdraw ford
test all with trout, eel repeats 2
control fish-dna with trout, eel
blank water with trout, eel
withdraw lock, ford
