# Reviews

The owner has settled all nine points below. Points 1, 2, 5 and 6 are fixed, and the rest stay.

## 2027-01-08, at 3469a1c

No bug was found.

### What was tried
- 100,000 generated surveys, each with and without a `withdraw` line, of which about 59,000 got a
  plan both ways. A separate checker worked out the plates from the rules, and followed each printed
  plan: its maps, wells, tubes, spare, strokes, tips, order of samples, supplies and warnings. All
  were right, as were the refusals for room or for a control. Only a few of the "no pipette can
  measure" refusals were checked, by hand.
- The 23 given cases, whose plans and exit codes match.
- Misused `withdraw` lines, names that look like keywords or wells, accents, odd numbers and units,
  repeated lines, a plate that's just full or one over, CR LF, UTF-16, and a file cut at every byte.
- A link, a pipe, a folder, a full disk, and a plan fed back in as a recipe file.
- Up to 50 plates of 1,536 wells, with tiny tubes, 700 blanks a plate or 380 recipes. The slowest
  took about a second.

### For the owner to decide
These follow the written rules, but could hurt. The first three begin with this file:

    plate 8 x 12 wells of 200 uL
    pipette P20 from 2 uL to 20 uL
    pipette P200 from 20 uL to 200 uL
    tubes of 500 uL unusable 10 uL
    ingredient water, master-mix, dye, eel-assay
    ingredient trout-assay
    sample weir, ford, mill
    recipe qpcr
      master-mix 10 uL
      dye 0.1 uL
      sample 2 uL
      water to 20 uL
    recipe trout from qpcr
      trout-assay 1 uL
    recipe eel from qpcr
      eel-assay 1 uL

1. **A withdrawal can need more of a reagent, and so get a working file refused.** Give trout-assay
   `have 25 uL`, and add `test all with trout repeats 3`, `test ford with eel repeats 3` and
   `blank water with trout`. That's planned, and needs 21 µL. With `withdraw ford` it's refused:
   "trout-assay has 25 µL, but needs 30 µL". The ticket asks for the mixes to be chosen afresh, but
   expects them to shrink. Some reagent grew in 75 of 19,660 surveys with ordinary volumes and
   pipettes. More rarely, in 11 of 39,000 odder ones, a recipe that had been premixed was refused
   with "no way was found to premix it".
2. **A withdrawal can leave a tube of mix without a blank.** Add `recipe a from trout`,
   `recipe b from trout`, `test all with trout, a, b repeats 4` and `blank water with trout, a, b`.
   Every tube has its blanks. `withdraw ford` brings "recipe 'b' has no blank from mix 2". That's
   true, but the README's cure, more blanks, changes a map that has already been typed in.
3. **A recipe can lose its last river sample with no warning about the recipe.** Add
   `test ford with trout`, `test weir with eel`, `control mill with trout`,
   `blank water with trout, eel` and `withdraw ford`. Nothing but the control is tested for trout,
   and the only warning is about ford. It's the same with no control if a recipe is `from` trout.
4. **A spilled positive control can't be withdrawn.** Add `withdraw trout-dna` to
   examples/two-recipes.recipe, and it's refused, even if trout is given a second control. By the
   ticket its wells would be left empty, but the ticket before says that every plate has all its
   controls. Deleting it instead moves the other wells. This is the open question in NOTES.md.

## 2027-01-08, at d03cdcc

No bug was found. This review left withdrawals to the one above, and looked at mixes and blanks.

### What was tried
- 340,000 generated surveys with up to 19 ingredients: ordinary ones, and ones with tiny tubes,
  fixed-volume pipettes, or volumes from 0.01 µL to a liter. None panicked or took over 3 seconds.
- About 96,000 of those were refused with "no pipette can measure". A separate search of every single
  mix agreed with each refusal, the ingredient that it blamed, and any "even in a mix that fills a
  tube".
- About 244,000 got a plan. A separate checker followed its wells, tubes and spare, and checked that
  each "no blank from mix" warning was true and allowed by rule 7 of NOTES.md, and that none was
  missing.
- 60,000 of them again, with the ingredients declared in another order, and with more blanks. More
  blanks never made a recipe unmeasurable, and no needless tube was made. The order changed the
  supplies of about 700. In one, it decided whether a recipe that needs two mixes was refused, which
  is within the README's limits.
- 72,900 recipes with two index primers each, 76,000 samples, and a chain of 99 `from` lines, each in
  under a second. The slowest was 15 seconds, for 24 unlike recipes of 300 ingredients each.
- Numbers near overflow, decimal commas, names that look alike, a file pasted in twice, a file name
  that isn't UTF-8, and a closed standard output.

### For the owner to decide
These follow the written rules, but could hurt. The first four begin with this file:

    plate 8 x 12 wells of 200 uL
    pipette P20 from 2 uL to 20 uL
    pipette P200 from 20 uL to 200 uL
    tubes of 1.5 mL unusable 10 uL
    ingredient water, master-mix, dye, trout-assay, eel-assay
    sample weir, ford
    recipe trout
      master-mix 10 uL
      trout-assay 2 uL
      sample 2 uL
      water to 20 uL

5. **Commenting out a recipe's heading gives its lines to the recipe above.** Add
   `# recipe eel from trout`, an indented `eel-assay 2 uL`, `test all with trout` and
   `blank water with trout`. Every trout well gets the eel assay too, with no warning, so eel could
   be read as trout.
6. **A sample can miss a `test all` line with no warning.** Add `recipe big from trout`, an indented
   `sample 5 uL`, `test all with trout`, `sample mill`, `test all with big` and
   `blank water with trout, big`. Mill gets no trout well, since it's declared below the first `all`,
   and no warning, since the second tests it.
7. **One tiny ingredient can use up a costly one.** Add an indented `dye 0.04 uL`,
   `test all with trout` and `blank water with trout`. The three wells hold 30 µL of master-mix and
   6 µL of trout-assay, but the plan draws 500 µL and 100 µL, since the whole mix is scaled up until
   the dye can be measured. With `have 200 uL` of master-mix, it's refused. Premixing the dye with
   just the water would waste neither.
8. **A field blank isn't repeated on each plate.** The README says to declare it as a sample. Add
   `sample field-blank`, `plates up to 2`, `test all with trout repeats 32` and
   `blank water with trout repeats 2`. Both river samples are on plate 1, and the field blank is only
   on plate 2, with no warning.
9. **A saved plan has no trace of its warnings.** They only go to standard error, so whoever is handed
   the printout can't see that a tube has no blank. If they can't be written, as with `2>/dev/full`
   on examples/withdrawn/one-plate.recipe, they're lost and the exit code is still 0.
