plate 2 x 3 wells of 200 uL
plates up to 2
pipette P20 from 2 uL to 20 uL
tubes of 1.5 mL unusable 10 uL
ingredient water, trout-kit, eel-kit, pike-kit
sample weir, ford, trout-dna, eel-dna, eel-tissue
recipe trout
  trout-kit 18 uL
  sample 2 uL
recipe eel
  eel-kit 18 uL
  sample 2 uL
recipe pike
  pike-kit 18 uL
  sample 2 uL
test weir with trout repeats 2
test ford with eel repeats 2
control trout-dna with trout
control eel-dna, eel-tissue with eel
blank water with trout, eel, pike
withdraw eel-dna, ford
