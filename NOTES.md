# Notes

## Open questions
- **Should a recipe file ever fill more than one plate?** The spec says "a plate", and each plate
  needs blanks of its own, so a file that needs more wells than its plate has is refused.
- **Does a pipette's dial matter?** The spec only names volume limits. Volumes are exact to
  0.01 µL, which is finer than a large pipette can be set.

## Rules that must always hold
1. Every well receives exactly its recipe: each ingredient at its volume, and nothing else.
2. No tube is drawn below its unusable remainder, and no tube or well overflows.
3. A tip that has touched a sample never enters another sample or a shared ingredient.
4. Blank controls never receive sample material, and no well receives another well's sample.
5. Every stroke is within the limits of the pipette that makes it.
