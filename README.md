# aliquot

Compiles lab recipes into pipetting steps. You describe the samples, repeats, blanks and
ingredients. It finds what can be premixed, works backward to the amounts that are needed, and
prints a plate map, a list of supplies, a transfer list and a tip count.

    stet build
    tmp/main examples/survey.recipe

That prints [examples/survey.plan](examples/survey.plan). Give `-` as the file to read standard
input. It exits with 1 and prints no plan if the file has a mistake or can't be carried out, with 2
for a wrong command line or an unreadable file, and with 3 if the plan couldn't be written.

## A recipe file

```
plate 8 x 12 wells of 200 uL
plates up to 8                        # optional: from 1 to 50
pipette P10 from 0.5 uL to 10 uL      # one line for each pipette
pipette P200 from 10 uL to 200 uL
tubes of 1.5 mL unusable 10 uL        # the empty tubes that mixes are made in
spare 5%                              # optional: extra mix, to allow for losses

ingredient water, master-mix, trout-assay, eel-assay
sample weir, ford have 50 uL unusable 5 uL
sample fish-dna

recipe qpcr
  master-mix 10 uL
  sample 2 uL                         # where the sample goes
  water to 20 uL                      # tops the well up

recipe trout from qpcr                # adds to the lines of qpcr, or replaces them
  trout-assay 1 uL

recipe eel from qpcr
  eel-assay 1 uL

test weir, ford with trout, eel repeats 3    # or: test all with ...
control fish-dna with trout, eel             # a positive control
blank water with trout, eel repeats 2        # water takes the sample's place
withdraw ford                                # optional: leaves its wells empty
```

- Volumes are in `uL` (or `µL`) or `mL`, and are exact to 0.01 µL.
- `have` says what each tube on its line holds, and a plan that would need more is refused. With or
  without it, the plan says how much each tube needs.
- `unusable` is what can't be drawn from a tube. If it's left out, the `tubes` line's applies.
- `repeats` is the number of wells for each sample with each recipe, and is 1 if it's left out.
- Declare a name above the lines that use it. Only a recipe's lines are indented.
- `#` begins a comment. After other words it needs a space before it, and can't have a digit right
  after it, so that `site#1` and `site #1` are refused and not read as `site`.
- A comment line that isn't indented, and whose first word after any `#` signs and spaces is exactly
  `recipe`, ends the recipe above it. So if you comment out a heading and leave one of its lines,
  that line is refused. No other comment does this, such as `# Recipe`, `# recipe:`, `# old recipe`
  or an indented one. If you hide a heading like that, or delete it, its lines join the recipe above.

Declare a field blank, an extraction blank or a positive control as a `sample`, so that it's handled
as one. Name a positive control on a `control` line, and not on a `test` line. Every `all` then
leaves it out, it takes a plate's first wells, and it goes in after the other samples. Each of its
recipes has to be on a `test` line.

In the transfer list, Tip says whether a step takes a new tip or keeps the same one, and Strokes
says how to split a volume that's too large for one stroke.

## Several plates

Without a `plates` line, a file that overfills one plate is refused. With one, it's spread out, as
[examples/two-recipes.recipe](examples/two-recipes.recipe) is in
[its plan](examples/two-recipes.plan).

- A set is one sample's repeats with one recipe, from one `test` line. It's never split.
- A plate gets all the controls and blanks of the recipes that it tests. Blanks of a recipe that's
  never tested go on plate 1.
- A set goes on the current plate if it fits, with the controls and blanks that it brings, and
  otherwise begins the next. Earlier plates are never topped up.
- The file is refused if a set wouldn't fit an empty plate, or if it allows too few plates.
- Each plate has its own mixes, map, steps and tips. Mix numbers run on from plate to plate.
- One tube of each ingredient and sample serves all the plates, so `have` has to cover them all. A
  plan of several plates begins with the supplies and tips for the whole survey.

## Withdrawing a sample

Deleting a sample from the file shifts every well after it. If the plate maps are already in use,
add a line such as `withdraw ford, mill` instead, as
[examples/withdrawn/one-plate.recipe](examples/withdrawn/one-plate.recipe) does for
[its plan](examples/withdrawn/one-plate.plan).

- It names samples that are declared above it, and can't use `all`. It may come more than once,
  above or below the lines that use them.
- The plates are filled, or refused for lack of room, as if nothing were withdrawn. Then those
  samples' wells are left empty, and the map shows `-`.
- Every other well stays, even if its recipe or its plate has no sample left. A plate with nothing
  left keeps its number, and is printed with no steps.
- Mixes, steps, supplies, tips and warnings go by the wells that are left, unless the earlier plan is
  kept, as below. A withdrawn sample isn't a supply, can't be short, and gets the warning that it
  isn't tested.
- A positive control can't be withdrawn while any of its recipes is still on a `test` line with a
  sample that isn't withdrawn, even if the recipe has another control.

The *earlier plan* is the one that the file gets without its `withdraw` lines, if it gets one. It's
kept, on all its plates, if choosing the mixes afresh would do any of these:

- get the file refused for a short tube or an unmeasurable volume
- draw more of any ingredient, over all the plates
- give any recipe more "no blank from mix" warnings.

Then just the steps into withdrawn wells are taken out, with any tube of mix that nothing draws from
any more. The other steps keep their order and volumes, steps and mixes are numbered afresh, and
supplies, tips and warnings go by the steps that are left.
[examples/withdrawn/short-assay.recipe](examples/withdrawn/short-assay.recipe) gets
[such a plan](examples/withdrawn/short-assay.plan).

Leave a withdrawn sample's `have` as it was, even if it was spilled. If it's too short for its
wells, the file has no earlier plan to keep.

## Blanks and warnings

A blank only vouches for its own recipe, and for the tubes that it was filled from. So when a mix
takes several tubes, a recipe's first sample well in each tube brings along one of that recipe's
blanks, while any are left. No blank is added or moved on the plate.

Warnings go to standard error, once for the file. The plan is still printed, and the exit code
is 0.

- `sample 'weir' isn't tested`
- `sample 'mill' is declared below 'test all', and isn't tested with 'trout'`: `all` only covers the
  samples above it, and no other line gives mill a trout well. It isn't said of a control, or of a
  sample that isn't tested at all.
- `recipe 'eel' isn't tested`: it has no sample wells, and no other recipe is `from` it.
- `recipe 'trout' has no blank`
- `recipe 'trout' has no blank from mix 3`: that tube is pipetted into a sample's well of the recipe,
  and reaches none of its blanks, directly or through another mix. Ask for more blanks, or use
  larger tubes if one can't serve two wells.

## Limits

- A tube that's too short for the plan is refused. No mix or spare is given up to fit it.
- One tiny ingredient scales up its whole mix until it can be measured, which can waste much of the
  others. Diluting it beforehand, and asking for a larger volume of that, avoids the waste.
- The search for a way to premix an ingredient that's too small to measure stops at one mix, so a
  recipe that needs two is usually refused.
- Volumes stay exact to 0.01 µL, whatever a pipette's dial can show.
- A name can only have a combining mark that forms one letter with the letter before it, so most
  words in Hindi or Thai are refused.

## What's proved, and what isn't

The proofs begin once the file's words have been read, and end before the plan is printed. They say
what's true of any plan that's made. That a workable file gets a plan is only tested, apart from what's
said below about refusals.

Proved:
- A recipe has its own lines, and those of the recipe that it's `from` that they don't replace. Its
  volumes are the ones on those lines, and it comes to exactly the volume after `to`. It isn't
  refused for its size if it has some sample, and fits both that volume and a well.
- As the plates are first laid out, each sample has as many wells with each recipe as the `test`
  lines ask for. Each plate has all the controls and blanks of the recipes that it tests, and
  plate 1 has the blanks of those that are never tested. No other well is assigned.
- The plates are laid out, or refused for room, just as if nothing were withdrawn. The withdrawn
  samples' wells are then unassigned, and every other keeps its plate, place, sample and recipe.
- No step draws from a withdrawn sample.
- If a file with no `withdraw` line gets a plan, withdrawing samples that aren't controls never gets
  it refused, and never draws more of any ingredient or sample, over all the plates.
- No plate loses a control of a recipe that it still tests. You're only told that a control can't be
  withdrawn if some plate still needs it.
- In a file with no `plates` line, the plate is only called too small if it is, counting the
  withdrawn samples' wells.
- No two plates make a mix with the same number.
- A tip that has touched a sample makes no other stroke. A tip only goes back to a tube if it has
  touched nothing but that tube's reagent.
- A sample is only put in the wells that are assigned to it, so never in a blank or a mix.
- Every ingredient and sample that's drawn from is listed under SUPPLIES. Needed is what all the
  plates draw from it, plus its unusable remainder, and is never more than its `have`.
- Each pipette's tip count is the number of tips that its steps use, on each plate and in all.
- A step's strokes add up to its volume, and each is within its pipette's limits.
- Every tube of mix that's pipetted into a sample's well and reaches no blank of that recipe is
  found, and no other is. Turning those into warnings is only tested.

Checked on every run, by replaying the plan before it's printed:
- Every well ends with exactly its recipe, ingredient by ingredient, and the others stay empty. So a
  well has its own sample and no other, a blank has none, and a withdrawn sample's wells get nothing.
- No mix is drawn below its unusable remainder, and no well or tube of mix overflows. A plate is
  replayed with no mixes to start with, so it uses no other plate's.

It's proved that no plan that breaks those two rules gets past the replay, if each mix is evenly
mixed when it's drawn from. [src/liquids.stet](src/liquids.stet) states them exactly. That the
planner's work always passes is only tested. If it didn't, the program would panic and print no plan.

Only tested:
- Reading the file: its words, numbers and units, which lines are a recipe's own and which are its
  base's, and which ingredients, samples and recipes each line refers to. That includes leaving
  controls out of `all`, and refusing a control that's misused.
- Which plate each set goes on, that it stays whole, and that a file with a `plates` line is only
  refused for room if it doesn't fit.
- The order that samples and controls go in, and that every plate's steps say to cover the blanks
  and put the reagents away before the first of them.
- Where on the plate each well goes, the choice of mixes, the spare, and that a mix is finished
  before it's used.
- Whether a withdrawal gets fresh mixes or keeps the earlier plan, and which steps a kept plan has.
- That a withdrawal gives no recipe more "no blank from mix" warnings than the earlier plan does.
- That a recipe is only refused as unmeasurable if no single mix would help it, for recipes of up to
  six ingredients, and that the message blames the right one. NOTES.md says how far the search goes.
- Which tube each blank is filled from, and that a tube only goes without one if there are too few,
  or if no tube of that mix could serve two wells.
- The warnings, and printing.

For those tests, a simulated technician follows the printed plans of generated surveys one stroke at
a time, and checks all the rules above. If a survey is refused, the reason has to be true.
