#!/bin/sh
# Runs the built program, $PROGRAM, on the examples, and checks each exit code.
set -eu
examples=$(dirname "$0")/../examples

expect_exit() {
  expected=$1
  shift
  code=0
  "$@" 2> err || code=$?
  if [ "$code" != "$expected" ]; then
    echo "$*: expected exit code $expected, but got $code: $(cat err)"
    exit 1
  fi
}

# Takes an example, and then all its warnings.
expect_plan() {
  example=$examples/$1
  shift
  expect_exit 0 "$PROGRAM" "$example.recipe" > out
  diff "$example.plan" out
  for warning; do echo "$example.recipe: warning: $warning"; done | diff - err
}

expect_plan survey
expect_plan comments
expect_plan control
expect_plan two-plates
expect_plan two-recipes
expect_plan tiny-probe
expect_plan small-tubes "recipe 'trout' has no blank from mix 3"
expect_plan late-sample "sample 'mill' is declared below 'test all', and isn't tested with 'trout'"

expect_plan withdrawn/one-plate "sample 'ford' isn't tested"
expect_plan withdrawn/short-sample "sample 'weir' isn't tested"
expect_plan withdrawn/two-recipes "sample 'ford' isn't tested" "sample 'lock' isn't tested"
expect_plan withdrawn/only-blanks "sample 'mill' isn't tested"
expect_plan withdrawn/only-control "sample 'mill' isn't tested"
expect_plan withdrawn/empty-plate "sample 'ford' isn't tested" "recipe 'trout' has no blank"
expect_plan withdrawn/small-tubes "sample 'weir' isn't tested"
expect_plan withdrawn/short-assay "sample 'ford' isn't tested" "recipe 'eel' isn't tested"
expect_plan withdrawn/short-assay-two-plates "sample 'ford' isn't tested" "recipe 'eel' has no blank"
expect_plan withdrawn/blank-in-each-tube "sample 'ford' isn't tested" "recipe 'eel' isn't tested"
expect_plan withdrawn/blank-stays \
  "sample 'ford' isn't tested" "recipe 'trout' has no blank from mix 2" "recipe 'eel' isn't tested"
expect_plan withdrawn/control \
  "sample 'ford' isn't tested" "sample 'eel-dna' isn't tested" "recipe 'pike' isn't tested"

# Takes an example, a change to it, and the message that it's then refused with.
expect_refused() {
  sed "$2" "$examples/$1.recipe" > changed
  expect_exit 1 "$PROGRAM" changed > out
  test "$(cat out err)" = "$3"
}

expect_refused withdrawn/one-plate 's/3 x 4/2 x 4/; s/withdraw ford/withdraw mill/' \
  'changed: 11 wells are needed, but the plate has 8'
expect_refused withdrawn/one-plate 's/withdraw ford/withdraw master-mix/' \
  "changed:15: 'master-mix' is an ingredient, but a sample is needed here"
expect_refused comments 's/^#   eel/  eel/' "changed:15: only a recipe's lines are indented"
expect_refused withdrawn/short-assay 's/have 25/have 20/' \
  "changed: there isn't enough in these tubes:
  trout-assay has 20 µL, but needs 30 µL (20 µL drawn, 10 µL unusable)"
expect_refused withdrawn/control 's/withdraw eel-dna, ford/withdraw eel-dna/' \
  "changed:21: 'eel-dna' can't be withdrawn, since it's a control for recipe 'eel', which is still tested"
expect_refused tiny-probe '/buffer 1 uL/d' \
  "changed:7: no pipette can measure 0.03 µL of probe for recipe 'trout', even in a mix that fills a tube"
expect_refused tiny-probe '/water 100 uL/d; s/buffer 1 uL/buffer 0.2 uL/; s/0.03 uL/0.2 uL/' \
  "changed:7: no pipette can measure 0.2 µL of buffer for recipe 'trout', and no way was found to premix it"

sed 's/have 50 uL/have 12 uL/' "$examples/survey.recipe" > short
expect_exit 1 "$PROGRAM" - < short > out
grep -qF 'weir has 12 µL, but needs 13 µL' err
test ! -s out

expect_exit 2 "$PROGRAM" missing

if [ -w /dev/full ]; then
  expect_exit 3 "$PROGRAM" "$examples/survey.recipe" > /dev/full
fi
