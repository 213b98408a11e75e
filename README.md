# aliquot

An environmental DNA laboratory tests river water for traces of fish. Each test is a small mixture
in one well of a plate, and a survey needs many of them that are nearly alike. aliquot plans that
work. You describe the samples, repeats, blanks and ingredients in a recipe file. It finds what can
be premixed, works backward to the amounts that are needed, and prints a plate map, a list of
supplies, the pipetting steps and a tip count.

A *blank* is a well that has something clean, such as water, in the sample's place. If it tests
positive, something was contaminated. A *positive control* is the opposite: a sample that's known to
have the fish's DNA, which shows that the test works.

## A first plan

This file tests two river samples for trout, twice each, with one blank. Save it as `trout.recipe`.

```recipe
plate 2 x 3 wells of 200 uL
pipette P20 from 2 uL to 20 uL
pipette P200 from 20 uL to 200 uL
tubes of 1.5 mL unusable 10 uL

ingredient water, master-mix, trout-assay
sample weir, ford

recipe trout
  master-mix 10 uL
  trout-assay 1 uL
  sample 2 uL
  water to 20 uL

test weir, ford with trout repeats 2
blank water with trout
```

The first four lines describe the equipment, where `unusable` is what a pipette can't reach at the
bottom of a tube. The recipe says what goes in one well, and `water to 20 uL` tops it up.

Build the program and run it:

    stet build
    tmp/main trout.recipe

It prints this plan:

```plan
PLATE MAP
   1      2      3
A  weir   weir   ford
   trout  trout  trout
B  ford   -      BLANK
   trout         trout

SUPPLIES (µL)
Tube         Drawn  Unusable  Needed  Have
water           44        10      54     -
master-mix      60        10      70     -
trout-assay      6        10      16     -
weir             4        10      14     -
ford             4        10      14     -

TRANSFERS
Step  From         To     µL  Pipette  Tip   Strokes

Make 108 µL of mix 1 in an empty tube, and vortex it at the end.
   1  master-mix   mix 1  60  P200     new
   2  water        mix 1  42  P200     new
   3  trout-assay  mix 1   6  P20      new

Put the reagents in the wells.
   4  mix 1        A1     18  P20      new
   5  mix 1        A2     18  P20      same
   6  mix 1        A3     18  P20      same
   7  mix 1        B1     18  P20      same
   8  mix 1        B3     18  P20      same
   9  water        B3      2  P20      new

Cover any blanks and put the reagents away. Then add the samples.
  10  weir         A1      2  P20      new
  11  weir         A2      2  P20      new
  12  ford         A3      2  P20      new
  13  ford         B1      2  P20      new

TIPS
P20     7
P200    2
In all  9
```

All five wells need the same three ingredients, so those are premixed as mix 1. Needed is how much
each tube has to start with. Tip says whether a step takes a new tip or keeps the same one, and
Strokes says how to split a volume that's too large for one stroke. There are larger files in
[examples/](examples), each with its plan.

Give `-` as the file to read standard input. The program exits with 1 and prints no plan if the file
has a mistake or can't be carried out, with 2 for a wrong command line or an unreadable file, and
with 3 if the plan couldn't be written.

## What's proved, checked and tested

A rule that's *proved* holds for any plan that's made. The proofs begin once the file's words have
been read, and end before the plan is printed. A rule that's *checked on every run* is checked by
replaying the plan before it's printed. A plan that failed would stop the program with a panic, and
wouldn't be printed. The rest is *only tested*.

[SPEC.md](SPEC.md) makes these promises:

- **Every well receives exactly its recipe's volume.** This is checked on every run, ingredient by
  ingredient.
- **No tube is drawn below its unusable remainder.** This is proved for ingredients and samples, over
  all the plates, if each starts with what the plan says that it needs. It's checked on every run
  for tubes of mix.
- **A tip that has touched a sample never enters another sample or a shared ingredient.** This is
  proved. Such a tip makes no other stroke, and a tip only goes back to a tube if it has touched
  nothing but that tube's reagent.
- **Blanks never receive sample material.** This is proved. A sample is only put in the wells that
  are assigned to it, so never in a blank or a mix.
- **The steps respect the pipettes' limits.** This is proved. A step's strokes add up to its volume,
  and each is within its pipette's limits.

### Also proved

- **Recipes.** A recipe has its own lines, and those of the recipe that it's `from` that they don't
  replace. Its volumes are the ones on those lines, and it comes to exactly the volume after `to`. It
  isn't refused for its size if it has some sample, and fits both that volume and a well.
- **Plates.** As they're first laid out, each sample has as many wells with each recipe as the `test`
  lines ask for. Each plate has all the controls and blanks of the recipes that it tests, and plate 1
  has the blanks of those that are never tested. No other well is assigned. In a file with no
  `plates` line, the plate is only called too small if it is, counting the withdrawn samples' wells.
- **Supplies and tips.** Every ingredient and sample that's drawn from is listed. Needed is what all
  the plates draw from it, plus its unusable remainder, and is never more than its `have`. Each
  pipette's tip count is the number of tips that its steps use, on each plate and in all.
- **Mixes.** No two plates make a mix with the same number. On each plate, every tube of mix that's
  pipetted into a sample's well and reaches no blank of that recipe is found, and no other is.
- **Withdrawing a sample moves nothing.** The plates are laid out, or refused for room, just as if
  nothing were withdrawn. The withdrawn samples' wells are then unassigned, no step draws from those
  samples, and every other well keeps its plate, place, sample and recipe. No plate loses a control
  of a recipe that it still tests, and you're only told that a control can't be withdrawn if some
  plate still needs it.
- **Withdrawing a sample costs nothing.** If a file with no `withdraw` line gets a plan, withdrawing
  samples that aren't controls never gets it refused, and never draws more of any ingredient or
  sample, over all the plates.

### Also checked on every run

- The wells that aren't assigned stay empty, including a withdrawn sample's.
- No well or tube of mix overflows, and no plate uses another plate's mix.

It's proved that the replay lets no plan through that breaks a rule that it checks, if each mix is
evenly mixed when it's drawn from. [src/liquids.stet](src/liquids.stet) states those rules exactly.

### Only tested

- The file is read rightly: its words, numbers and units, which lines are a recipe's own and which
  are its base's, and what each name refers to. Controls are left out of `all`, and one that's
  misused is refused.
- A workable file gets a plan, beyond what's proved above, and every plan passes the replay. A file
  with a `plates` line is only refused for room if it doesn't fit. A recipe of up to six ingredients
  is only refused as unmeasurable if no single mix would help it, and the message blames the right
  one.
- The plates, wells, mixes, spare and order of the steps are as this page and [NOTES.md](NOTES.md)
  say. A sample's repeats stay on one plate, a mix is finished before it's used, and the steps say to
  cover the blanks and put the reagents away before any sample or control goes in.
- A tube of mix only goes without a blank if there are too few, or if no tube of that mix could serve
  two wells.
- A withdrawal keeps the earlier plan just when it should, with the right steps, and gives no recipe
  more "no blank from mix" warnings.
- The warnings are right, including those for the tubes that were found above, and the plan is
  printed as it was made.

For those tests, a simulated technician follows the printed plans of generated surveys one stroke at
a time, and checks all the rules above. If a survey is refused, the reason has to be true.
[src/testing/README.md](src/testing/README.md) says how that works.

## The recipe language

This file uses every kind of line.

```
plate 8 x 12 wells of 200 uL
plates up to 8                        # optional: from 1 to 50
pipette P10 from 0.5 uL to 10 uL      # one line for each pipette
pipette P200 from 10 uL to 200 uL
tubes of 1.5 mL unusable 10 uL        # the empty tubes that mixes are made in
spare 5%                              # optional: extra mix, to allow for losses

ingredient water, master-mix, trout-assay, eel-assay
sample weir, ford have 50 uL unusable 5 uL
sample fish-dna

recipe qpcr
  master-mix 10 uL
  sample 2 uL                         # where the sample goes
  water to 20 uL                      # tops the well up

recipe trout from qpcr                # adds to the lines of qpcr, or replaces them
  trout-assay 1 uL

recipe eel from qpcr
  eel-assay 1 uL

test weir, ford with trout, eel repeats 3    # or: test all with ...
control fish-dna with trout, eel             # a positive control
blank water with trout, eel repeats 2        # water takes the sample's place
withdraw ford                                # optional: leaves its wells empty
```

- Volumes are in `uL` (or `µL`) or `mL`, and are exact to 0.01 µL.
- `have` says what each tube on its line holds, and a plan that would need more is refused. With or
  without it, the plan says how much each tube needs.
- `unusable` is what can't be drawn from a tube. If it's left out, the `tubes` line's applies.
- `repeats` is the number of wells for each sample with each recipe, and is 1 if it's left out.
- Declare a name above the lines that use it. Only a recipe's lines are indented.
- `#` begins a comment. After other words it needs a space before it, and can't have a digit right
  after it, so that `site#1` and `site #1` are refused and not read as `site`.
- A comment line that isn't indented, and whose first word after any `#` signs and spaces is exactly
  `recipe`, ends the recipe above it. So if you comment out a heading and leave one of its lines,
  that line is refused. No other comment does this, such as `# Recipe`, `# recipe:`, `# old recipe`
  or an indented one. If you hide a heading like that, or delete it, its lines join the recipe above.

Declare a field blank, an extraction blank or a positive control as a `sample`, so that it's handled
as one. Name a positive control on a `control` line, and not on a `test` line. Every `all` then
leaves it out, it takes a plate's first wells, and it goes in after the other samples. Each of its
recipes has to be on a `test` line.

## Several plates

Without a `plates` line, a file that overfills one plate is refused. With one, it's spread out, as
[examples/two-recipes.recipe](examples/two-recipes.recipe) is in
[its plan](examples/two-recipes.plan).

- A set is one sample's repeats with one recipe, from one `test` line. It's never split.
- A plate gets all the controls and blanks of the recipes that it tests. Blanks of a recipe that's
  never tested go on plate 1.
- A set goes on the current plate if it fits, with the controls and blanks that it brings, and
  otherwise begins the next. Earlier plates are never topped up.
- The file is refused if a set wouldn't fit an empty plate, or if it allows too few plates.
- Each plate has its own mixes, map, steps and tips. Mix numbers run on from plate to plate.
- One tube of each ingredient and sample serves all the plates, so `have` has to cover them all. A
  plan of several plates begins with the supplies and tips for the whole survey.

## Withdrawing a sample

Deleting a sample from the file shifts every well after it. If the plate maps are already in use,
add a line such as `withdraw ford, mill` instead, as
[examples/withdrawn/one-plate.recipe](examples/withdrawn/one-plate.recipe) does for
[its plan](examples/withdrawn/one-plate.plan).

- It names samples that are declared above it, and can't use `all`. It may come more than once,
  above or below the lines that use them.
- The plates are filled, or refused for lack of room, as if nothing were withdrawn. Then those
  samples' wells are left empty, and the map shows `-`.
- Every other well stays, even if its recipe or its plate has no sample left. A plate with nothing
  left keeps its number, and is printed with no steps.
- Mixes, steps, supplies, tips and warnings go by the wells that are left, unless the earlier plan is
  kept, as below. A withdrawn sample isn't a supply, can't be short, and gets the warning that it
  isn't tested.
- A positive control can't be withdrawn while any of its recipes is still on a `test` line with a
  sample that isn't withdrawn, even if the recipe has another control.

The *earlier plan* is the one that the file gets without its `withdraw` lines, if it gets one. It's
kept, on all its plates, if choosing the mixes afresh would do any of these:

- get the file refused for a short tube or an unmeasurable volume
- draw more of any ingredient, over all the plates
- give any recipe more "no blank from mix" warnings.

Then just the steps into withdrawn wells are taken out, with any tube of mix that nothing draws from
any more. The other steps keep their order and volumes, steps and mixes are numbered afresh, and
supplies, tips and warnings go by the steps that are left.
[examples/withdrawn/short-assay.recipe](examples/withdrawn/short-assay.recipe) gets
[such a plan](examples/withdrawn/short-assay.plan).

Leave a withdrawn sample's `have` as it was, even if it was spilled. If it's too short for its
wells, the file has no earlier plan to keep.

## Blanks and warnings

A blank only vouches for its own recipe, and for the tubes that it was filled from. So when a mix
takes several tubes, a recipe's first sample well in each tube brings along one of that recipe's
blanks, while any are left. No blank is added or moved on the plate.

Warnings go to standard error, once for the file. The plan is still printed, and the exit code
is 0.

- `sample 'weir' isn't tested`
- `sample 'mill' is declared below 'test all', and isn't tested with 'trout'`: `all` only covers the
  samples above it, and no other line gives mill a trout well. It isn't said of a control, or of a
  sample that isn't tested at all.
- `recipe 'eel' isn't tested`: it has no sample wells, and no other recipe is `from` it.
- `recipe 'trout' has no blank`
- `recipe 'trout' has no blank from mix 3`: that tube is pipetted into a sample's well of the recipe,
  and reaches none of its blanks, directly or through another mix. Ask for more blanks, or use
  larger tubes if one can't serve two wells.

## Limits

- A tube that's too short for the plan is refused. No mix or spare is given up to fit it.
- One tiny ingredient scales up its whole mix until it can be measured, which can waste much of the
  others. Diluting it beforehand, and asking for a larger volume of that, avoids the waste.
- The search for a way to premix an ingredient that's too small to measure stops at one mix, so a
  recipe that needs two is usually refused.
- Volumes stay exact to 0.01 µL, whatever a pipette's dial can show.
- A name can only have a combining mark that forms one letter with the letter before it, so most
  words in Hindi or Thai are refused.
