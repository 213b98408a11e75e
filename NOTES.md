# Notes

## Rules that must always hold
1. Every well receives exactly its recipe: each ingredient at its volume, and nothing else. So a
   blank never receives sample material, and no well receives another well's sample.
2. No tube is drawn below its unusable remainder, even by all the plates together, and no tube or
   well overflows.
3. A tip that has touched a sample never enters another sample or a shared ingredient.
4. Every stroke is within the limits of the pipette that makes it.
5. On every plate, the steps say to cover the blanks and put the reagents away before any sample or
   control is drawn.
6. Every tube of mix that's pipetted into a sample's well also reaches a blank of the same recipe on
   its plate, directly or through another mix, or a warning says that it doesn't. No such warning is
   false. A tube only goes without if no tube of that mix could serve two wells, or the recipe has
   too few blanks to go round that mix and the mixes inside it. A plan that's kept after a withdrawal
   never moves a blank to another tube, so there "too few" is counted before the withdrawal.
7. Every plate can be read alone: it has every control and blank of each recipe that it tests, and
   uses no other plate's mix. No two tubes of mix share a label.
8. Every set is laid out whole, on exactly one plate. The only other wells are those of the controls
   and blanks that the sets bring, and on plate 1 the blanks of recipes that no `test` line uses.
   Withdrawing a sample only empties its own wells: nothing is drawn from it or put in them, and
   every other well keeps its plate, its place and its contents.
9. Withdrawing samples that aren't controls from a working file with no `withdraw` line never gets
   it refused, needs more of an ingredient, or leaves a recipe more tubes without a blank. Only "no
   blank from mix" warnings count as tubes without a blank.

## Other rules

### Reading the file
- Names ignore case. They begin with a letter or a digit, and may also have `-`, `_`, `.`, `/` and
  `+`. No ingredient, sample or recipe can be called `all`, `blank` or `sample`. A name that's twice
  in one list is refused.
- Any of Unicode's line breaks ends a line, such as a lone CR or U+2028.
- Right below a recipe, a line such as `sample 5uL` that isn't indented is refused, though `5uL`
  could be a name. That holds below a commented-out heading that ends the recipe, too.
- A `control` line makes its samples controls for the lines above it too. A `test` line is refused
  if it names a control, or if its `all` leaves no sample.
- A plate has at most 32 rows and 48 columns, a volume is at most 1000 mL, and a spare at most 100%.

### Wells and steps
- Controls and then sets fill a plate row by row from A1, each in the order of the file, a recipe at
  a time, with repeats next to each other. Blanks take the last wells, in the same order.
- Blanks of untested recipes get their room first, so plate 1 may have nothing else. If they
  overfill it, the file is refused, however many plates it allows.
- Mixes are made first, then the wells get their reagents, then the blanks get their stand-ins, and
  then the samples go in, one sample at a time, with the controls last. Both go by the order of
  their `sample` lines.
- One transfer uses one pipette: the smallest of those that need the fewest strokes.
- A plate map that's wider than 100 characters is cut between columns.

### Mixes
- Unless a withdrawal keeps the earlier plan, a plate gets the mixes that it would if the file asked
  for just the wells that it has left. So a recipe with no well left isn't refused as unmeasurable.
- Recipes share a mix only for the ingredients that they have at the same volume.
- A mix, and each tube of it, is only made if it saves transfers or an ingredient is too small to
  measure without it. Otherwise its wells get its parts. The search is greedy, so it may miss the
  fewest transfers.
- A tube of mix holds a whole number of portions, and a mix that's too large for one tube is made in
  several. `spare` applies to what wells draw from a mix, and not to stocks or to what other mixes
  draw.
- Sample wells fill those tubes one after another, in plate order. A recipe's first in each tube
  brings along that recipe's next blank, and the two begin the next tube if there's no room for both.
  If no tube of that mix could serve two wells, the sample well goes alone. Blanks that are left over
  are the last wells to be served.
- If a tube would have no blank of a recipe while one of them goes to a tube of that mix that isn't
  made, the mix is shared out again, and such blanks are brought along once the others have run out.
- A tube takes what it needs of another mix from a single tube of that. If that would give each well
  a tube to itself, and so keep a sample from its blank, it's made from the other mix's parts
  instead, provided that it can then serve two wells.
- No dilution is planned. If the usual mixes can't bring a recipe's wells an ingredient that's too
  small to measure, the recipe gets one mix of its own. That has all its ingredients, or else those
  that can't be measured with any of the 8 smallest others. If none of those works, it's refused.
- A sample is never premixed, so a sample's volume that no pipette can measure is refused.

### Refusals and warnings
- One mistake is reported at a time, and it needn't be the earliest in the file. All the tubes that
  are short are named together.
- Without `plates`, a file that's too large is refused by its count of wells, with its controls. With
  it, even `plates up to 1`, the first set that fits no plate is reported, or else untested recipes'
  blanks that overfill plate 1, or else the count of plates.
- A refusal says "even in a mix that fills a tube" only of an ingredient that no tube of mix could
  hold a measurable amount of. Otherwise, or if the recipe has nothing to mix it with, it says that
  no way was found to premix it.
- A control that can't be withdrawn is reported at the first `withdraw` line that names it. If the
  file has an earlier plan, that's the refusal even where fresh mixes would be unmeasurable.
- A recipe with no sample wells gets a warning unless another is `from` it, whether or not it has
  blanks, and whether or not that other one is tested. A control's wells are sample wells, so a
  recipe whose other samples are all withdrawn gets no such warning while it has a control.
- A recipe with no blank at all gets one warning for that, and none for its tubes.
- Warnings about samples come first, in the order that they're declared, and one sample's go by the
  `recipe` lines. Those about recipes follow in the order of those lines, and one recipe's tubes go
  by their numbers.
