# Notes

## Open questions
- **Do the tubes of a recipe with no blank at all count as "tubes without a blank"?** It gets no "no
  blank from mix" warnings, which are what decide whether the earlier plan is kept. So rule 13 leaves
  them out, and fresh mixes may give such a recipe more tubes than it had.
- **Should a kept plan move a blank to another tube?** A blank stays with its tube, even if all its
  recipe's samples there are withdrawn. So another tube can still be warned of, as it was before,
  though that blank could now be spared. Rule 7 allows this, since the other steps have to stay.

## Rules that must always hold
1. Every well receives exactly its recipe: each ingredient at its volume, and nothing else.
2. No tube is drawn below its unusable remainder, even by all the plates together, and no tube or
   well overflows.
3. A tip that has touched a sample never enters another sample or a shared ingredient.
4. Blank controls never receive sample material, and no well receives another well's sample.
5. Every stroke is within the limits of the pipette that makes it.
6. Every tube of mix that's pipetted into a sample's well also reaches a blank of the same recipe on
   its plate, directly or through another mix, or a warning says that it doesn't. No such warning is
   false.
7. That warning is only given if the recipe has too few blanks to go round, or no tube of that mix
   could serve two wells. "Too few" is counted over a mix and the mixes inside it. If a withdrawal
   keeps the earlier plan, it's counted in that plan, since no blank changes its tube.
8. Every plate can be read alone: it has every control and blank of each recipe that it tests, and
   uses no other plate's mix. No two tubes of mix share a label.
9. Every set is on exactly one plate, whole, unless its sample is withdrawn. No well is filled but
   those of the sets, the controls and blanks that they bring, and on plate 1 the blanks of recipes
   that no `test` line uses. A withdrawn set still brings its controls and blanks.
10. Withdrawing a sample never changes the plate, the place or the contents of any other well.
11. Nothing is drawn from a withdrawn sample, and nothing is put in its wells.
12. On every plate, the steps say to cover the blanks and put the reagents away before any sample or
    control is drawn.
13. Withdrawing samples that aren't controls from a working file with no `withdraw` line never gets
    it refused, needs more of an ingredient, or gives a recipe more "no blank from mix" warnings.

## Other rules
- Controls and then sets fill a plate row by row from A1, each in the order of the file, a recipe at
  a time, with repeats next to each other. Blanks take the last wells, in the same order.
- Blanks of untested recipes get their room first, so plate 1 may have nothing else. If they
  overfill it, the file is refused, however many plates it allows.
- Without `plates`, a file that's too large is refused by its count of wells, with its controls. With
  it, even `plates up to 1`, the first set that fits no plate is reported, or else untested recipes'
  blanks that overfill plate 1, or else the count of plates.
- Mixes are made first, then the wells get their reagents, then the blanks get their stand-ins, and
  then the samples go in, one sample at a time, with the controls last. Both go by the order of
  their `sample` lines.
- Unless a withdrawal keeps the earlier plan, a plate gets the mixes that it would if the file asked
  for its wells and no others. A withdrawn sample's wells don't count, so a recipe with no well left
  isn't refused as unmeasurable.
- Recipes share a mix only for the ingredients that they have at the same volume.
- A mix is made if it saves transfers, or if an ingredient is too small to measure without it. The
  search is greedy, so it may miss the fewest transfers.
- A tube of mix holds a whole number of portions. It's scaled up until every part can be measured,
  and a mix that's too large for one tube is made in several.
- Sample wells fill those tubes one after another, in plate order. A recipe's first in each tube
  brings along that recipe's next blank, while any are left, and the two begin the next tube if
  there's no room for both. If no tube of that mix could serve two wells, the sample well goes alone.
- Blanks that are left over are the last wells to be served.
- A tube that saves no transfers and isn't needed for measuring isn't made. Its wells get its parts.
- If a tube would have no blank of a recipe while one of them goes to a tube of that mix that isn't
  made, the mix is shared out again, and such blanks are brought along once the others have run out.
- A tube takes what it needs of another mix from a single tube of that. If that would give each well
  a tube to itself, and so keep a sample from its blank, it's made from the other mix's parts
  instead, provided that it can then serve two wells.
- `spare` applies to what wells draw from a mix, and not to stocks or to what other mixes draw.
- No dilution is planned. If the usual mixes can't bring a recipe's wells an ingredient that's too
  small to measure, the recipe gets one mix of its own. That has all its ingredients, or else those
  that can't be measured with any of the 8 smallest others. If none of those works, it's refused.
- Such a refusal says "even in a mix that fills a tube" only of an ingredient that no tube of mix
  could hold a measurable amount of. Otherwise, or if the recipe has nothing to mix it with, it says
  that no way was found to premix it.
- A sample's volume that no pipette can measure is refused, since a sample is never premixed.
- One transfer uses one pipette: the smallest of those that need the fewest strokes.
- Names ignore case. They begin with a letter or a digit, and may also have `-`, `_`, `.`, `/` and
  `+`. No ingredient, sample or recipe can be called `all`, `blank` or `sample`.
- Any of Unicode's line breaks ends a line, such as a lone CR or U+2028.
- Right below a recipe, a line such as `sample 5uL` that isn't indented is refused, though `5uL`
  could be a name. That holds below a commented-out heading that ends the recipe, too.
- `all` is the samples that are declared above its line, less any that a `control` line names, above
  or below. If that leaves none, its line is refused. A control that's named on a `test` line is
  reported at that line.
- A name that's twice in one list is refused, on a `withdraw` line too.
- A control that can't be withdrawn is reported at the first `withdraw` line that names it. If the
  file has an earlier plan, that's the refusal even where fresh mixes would be unmeasurable.
- A plate has at most 32 rows and 48 columns, a volume is at most 1000 mL, and a spare at most 100%.
- One mistake is reported at a time, and it needn't be the earliest in the file. All the tubes that
  are short are named together.
- A recipe with no sample wells gets a warning unless another is `from` it, whether or not it has
  blanks, and whether or not that other one is tested. A control's wells are sample wells, so a
  recipe whose other samples are all withdrawn gets no such warning while it has a control.
- A recipe with no blank at all gets one warning for that, and none for its tubes.
- Warnings about samples come first, in the order that they're declared, and one sample's go by the
  `recipe` lines. Those about recipes follow in the order of those lines, and one recipe's tubes go
  by their numbers.
- A plate map that's wider than 100 characters is cut between columns.
