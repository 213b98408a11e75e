#!/bin/sh
# Checks that the built program, $PROGRAM, gives README.md's first recipe file the plan below it.
set -eu

# Prints the fenced block that's marked with this word.
block() { sed -n "/^\`\`\`$1\$/,/^\`\`\`\$/p" "$(dirname "$0")/../README.md" | sed '1d; $d'; }

block recipe > trout.recipe
"$PROGRAM" trout.recipe > out 2>&1
block plan | diff - out
