#!/bin/sh
# Runs the built program, $PROGRAM, on the examples, and checks each exit code.
set -eu
examples=$(dirname "$0")/../examples

expect_exit() {
  expected=$1
  shift
  code=0
  "$@" 2> err || code=$?
  if [ "$code" != "$expected" ]; then
    echo "$*: expected exit code $expected, but got $code: $(cat err)"
    exit 1
  fi
}

expect_plan() {
  expect_exit 0 "$PROGRAM" "$examples/$1.recipe" > out
  diff "$examples/$1.plan" out
}

for example in survey comments control two-plates two-recipes; do
  expect_plan $example
  test ! -s err
done

expect_plan small-tubes
test "$(cat err)" = "$examples/small-tubes.recipe: warning: recipe 'trout' has no blank from mix 3"

expect_plan late-sample
missed="sample 'mill' is declared below 'test all', and isn't tested with 'trout'"
test "$(cat err)" = "$examples/late-sample.recipe: warning: $missed"

# Takes an example with a `withdraw` line, and then all its warnings.
expect_withdrawn() {
  example=withdrawn/$1
  shift
  expect_plan "$example"
  for warning; do echo "$examples/$example.recipe: warning: $warning"; done | diff - err
}

expect_withdrawn one-plate "sample 'ford' isn't tested"
expect_withdrawn short-sample "sample 'weir' isn't tested"
expect_withdrawn two-recipes "sample 'ford' isn't tested" "sample 'lock' isn't tested"
expect_withdrawn only-blanks "sample 'mill' isn't tested"
expect_withdrawn only-control "sample 'mill' isn't tested"
expect_withdrawn empty-plate "sample 'ford' isn't tested" "recipe 'trout' has no blank"
expect_withdrawn small-tubes "sample 'weir' isn't tested"
expect_withdrawn short-assay "sample 'ford' isn't tested" "recipe 'eel' isn't tested"
expect_withdrawn short-assay-two-plates "sample 'ford' isn't tested" "recipe 'eel' has no blank"
expect_withdrawn blank-in-each-tube "sample 'ford' isn't tested" "recipe 'eel' isn't tested"

# Takes an example, a change to it, and the message that it's then refused with.
expect_refused() {
  sed "$2" "$examples/$1.recipe" > changed
  expect_exit 1 "$PROGRAM" changed > out
  test "$(cat out err)" = "$3"
}

expect_refused withdrawn/one-plate 's/3 x 4/2 x 4/; s/withdraw ford/withdraw mill/' \
  'changed: 11 wells are needed, but the plate has 8'
expect_refused withdrawn/one-plate 's/withdraw ford/withdraw master-mix/' \
  "changed:15: 'master-mix' is an ingredient, but a sample is needed here"
expect_refused comments 's/^#   eel/  eel/' "changed:15: only a recipe's lines are indented"
expect_refused withdrawn/short-assay 's/have 25/have 20/' \
  "changed: there isn't enough in these tubes:
  trout-assay has 20 µL, but needs 30 µL (20 µL drawn, 10 µL unusable)"

sed 's/have 50 uL/have 12 uL/' "$examples/survey.recipe" > short
expect_exit 1 "$PROGRAM" - < short > out
grep -qF 'weir has 12 µL, but needs 13 µL' err
test ! -s out

expect_exit 2 "$PROGRAM" missing

if [ -w /dev/full ]; then
  expect_exit 3 "$PROGRAM" "$examples/survey.recipe" > /dev/full
fi
