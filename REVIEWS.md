# Reviews

## 2027-01-08, at 3469a1c

No bug was found.

### What was tried
- 100,000 generated surveys, each with and without a `withdraw` line, of which about 59,000 got a
  plan both ways. A separate checker worked out the plates from the rules, and followed each printed
  plan: its maps, wells, tubes, spare, strokes, tips, order of samples, supplies and warnings. All
  were right, as were the refusals for room or for a control. Only a few of the "no pipette can
  measure" refusals were checked, by hand.
- The 23 given cases, whose plans and exit codes match.
- Misused `withdraw` lines, names that look like keywords or wells, accents, odd numbers and units,
  repeated lines, a plate that's just full or one over, CR LF, UTF-16, and a file cut at every byte.
- A link, a pipe, a folder, a full disk, and a plan fed back in as a recipe file.
- Up to 50 plates of 1,536 wells, with tiny tubes, 700 blanks a plate or 380 recipes. The slowest
  took about a second.

### For the owner to decide
These follow the written rules, but could hurt. The first three begin with this file:

    plate 8 x 12 wells of 200 uL
    pipette P20 from 2 uL to 20 uL
    pipette P200 from 20 uL to 200 uL
    tubes of 500 uL unusable 10 uL
    ingredient water, master-mix, dye, eel-assay
    ingredient trout-assay
    sample weir, ford, mill
    recipe qpcr
      master-mix 10 uL
      dye 0.1 uL
      sample 2 uL
      water to 20 uL
    recipe trout from qpcr
      trout-assay 1 uL
    recipe eel from qpcr
      eel-assay 1 uL

1. **A withdrawal can need more of a reagent, and so get a working file refused.** Give trout-assay
   `have 25 uL`, and add `test all with trout repeats 3`, `test ford with eel repeats 3` and
   `blank water with trout`. That's planned, and needs 21 µL. With `withdraw ford` it's refused:
   "trout-assay has 25 µL, but needs 30 µL". The ticket asks for the mixes to be chosen afresh, but
   expects them to shrink. Some reagent grew in 75 of 19,660 surveys with ordinary volumes and
   pipettes. More rarely, in 11 of 39,000 odder ones, a recipe that had been premixed was refused
   with "no way was found to premix it".
2. **A withdrawal can leave a tube of mix without a blank.** Add `recipe a from trout`,
   `recipe b from trout`, `test all with trout, a, b repeats 4` and `blank water with trout, a, b`.
   Every tube has its blanks. `withdraw ford` brings "recipe 'b' has no blank from mix 2". That's
   true, but the README's cure, more blanks, changes a map that has already been typed in.
3. **A recipe can lose its last river sample with no warning about the recipe.** Add
   `test ford with trout`, `test weir with eel`, `control mill with trout`,
   `blank water with trout, eel` and `withdraw ford`. Nothing but the control is tested for trout,
   and the only warning is about ford. It's the same with no control if a recipe is `from` trout.
4. **A spilled positive control can't be withdrawn.** Add `withdraw trout-dna` to
   examples/two-recipes.recipe, and it's refused, even if trout is given a second control. By the
   ticket its wells would be left empty, but the ticket before says that every plate has all its
   controls. Deleting it instead moves the other wells. This is the open question in NOTES.md.
