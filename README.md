# aliquot

Compiles lab recipes into pipetting steps. You describe the samples, repeats, blanks and
ingredients. It finds what can be premixed, works backward to the amounts that are needed, and
prints a plate map, a list of supplies, a transfer list and a tip count.

    stet build
    tmp/main examples/survey.recipe

That prints [examples/survey.plan](examples/survey.plan). Give `-` as the file to read standard
input. It exits with 1 and prints no plan if the file has a mistake or can't be carried out, with 2
for a wrong command line or an unreadable file, and with 3 if the plan couldn't be written.

## A recipe file

```
plate 8 x 12 wells of 200 uL
pipette P10 from 0.5 uL to 10 uL      # one line for each pipette
pipette P200 from 10 uL to 200 uL
tubes of 1.5 mL unusable 10 uL        # the empty tubes that mixes are made in
spare 5%                              # optional: extra mix, to allow for losses

ingredient water, master-mix, trout-assay, eel-assay
sample weir, ford have 50 uL unusable 5 uL

recipe qpcr
  master-mix 10 uL
  sample 2 uL                         # where the sample goes
  water to 20 uL                      # tops the well up

recipe trout from qpcr                # adds to the lines of qpcr, or replaces them
  trout-assay 1 uL

recipe eel from qpcr
  eel-assay 1 uL

test weir, ford with trout, eel repeats 3    # or: test all with ...
blank water with trout, eel repeats 2        # water takes the sample's place
```

- Volumes are in `uL` (or `µL`) or `mL`, and are exact to 0.01 µL.
- `have` says what each tube on its line holds, and a plan that would need more is refused. With or
  without it, the plan says how much each tube needs.
- `unusable` is what can't be drawn from a tube. If it's left out, the `tubes` line's applies.
- `repeats` is the number of wells for each sample with each recipe, and is 1 if it's left out.
- Declare a name above the lines that use it. Only a recipe's lines are indented.

Declare a field blank, an extraction blank or a positive control as a `sample`, so that it's handled
as one.

In the transfer list, Tip says whether a step takes a new tip or keeps the same one, and Strokes
says how to split a volume that's too large for one stroke.

## What's proved, and what isn't

Proved of the steps of every plan:
- A tip that has touched a sample makes no other stroke. A tip only goes back to a tube if it has
  touched nothing but that tube's reagent.
- A sample is only put in the wells that are assigned to it, so never in a blank or a mix.
- An ingredient or a sample whose volume is given by `have` isn't drawn below its unusable remainder.
- A step's strokes add up to its volume, and each is within its pipette's limits.

Checked on every run, by replaying the plan before it's printed:
- Every well ends with exactly its recipe, ingredient by ingredient.
- No mix is drawn below its unusable remainder, and no well or tube of mix overflows.

Only tested: reading the file, that each request gets its wells, the choice of mixes, the spare, the
amounts under Needed, the tip count, and printing. A simulated technician follows the printed plans
of generated surveys one stroke at a time, and checks all the rules above.
