#!/bin/sh
# Runs the built program, $PROGRAM, on the examples, and checks each exit code.
set -eu
examples=$(dirname "$0")/../examples

expect_exit() {
  expected=$1
  shift
  code=0
  "$@" 2> err || code=$?
  if [ "$code" != "$expected" ]; then
    echo "$*: expected exit code $expected, but got $code: $(cat err)"
    exit 1
  fi
}

expect_plan() {
  expect_exit 0 "$PROGRAM" "$examples/$1.recipe" > out
  diff "$examples/$1.plan" out
}

for example in survey control two-plates two-recipes; do
  expect_plan $example
  test ! -s err
done

expect_plan small-tubes
test "$(cat err)" = "$examples/small-tubes.recipe: warning: recipe 'trout' has no blank from mix 3"

sed 's/have 50 uL/have 12 uL/' "$examples/survey.recipe" > short
expect_exit 1 "$PROGRAM" - < short > out
grep -qF 'weir has 12 µL, but needs 13 µL' err
test ! -s out

expect_exit 2 "$PROGRAM" missing

if [ -w /dev/full ]; then
  expect_exit 3 "$PROGRAM" "$examples/survey.recipe" > /dev/full
fi
