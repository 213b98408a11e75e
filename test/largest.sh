#!/bin/sh
# Runs the built program, $PROGRAM, on six of the largest files. Two fill one plate, three fill 50
# plates, with and without withdrawals, and the last asks for far too much.
set -eu

# Fills the largest plate, with a different sample and a different recipe in every well.
awk 'BEGIN {
  print "plate 32 x 48 wells of 100 uL"
  print "pipette P10 from 0.5 uL to 10 uL"
  print "pipette P200 from 10 uL to 200 uL"
  print "tubes of 1.5 mL unusable 10 uL"
  print "spare 5%"
  for (i = 0; i < 22; i++) print "ingredient i" i
  for (well = 0; well < 1536; well++) {
    print "sample s" well
    print "recipe r" well
    print "  sample 2 uL"
    # Each bit of the number of the well chooses the volumes of two ingredients.
    for (i = 0; i < 22; i++) print "  i" i, 1 + int(well / 2 ^ (i % 11)) % 2, "uL"
    print "test s" well " with r" well
  }
}' > recipes

"$PROGRAM" recipes > out 2> err
test "$(grep -cE '^ *[0-9]+ +s[0-9]+ +[A-Z]+[0-9]+ +2 ' out)" = 1536
grep -qE ' s1535 +AF48 ' out

# With no premixing, there would be 23 transfers for each well.
test "$(grep -cE ' P(10|200) +(new|same)' out)" -lt $((1536 * 6))

# Fills it again with one recipe, whose tubes serve three wells each. The 500 blanks go with 1,000
# samples, which leaves 12 tubes without.
cat > recipes <<END
plate 32 x 48 wells of 100 uL
pipette P200 from 1 uL to 200 uL
tubes of 80 uL unusable 10 uL
ingredient water, master-mix, assay
sample weir
recipe trout
  master-mix 10 uL
  assay 1 uL
  sample 2 uL
  water to 20 uL
test weir with trout repeats 1036
blank water with trout repeats 500
END

"$PROGRAM" recipes > out 2> err
seq 501 512 | sed "s/^/recipes: warning: recipe 'trout' has no blank from mix /" | diff - err

# Fills 50 such plates, each with a control, a blank and 1,534 different samples.
many_samples() {
  sed '/^test/,$d; s/of 80 uL/of 50 mL/' recipes
  echo 'plates up to 50'
  seq "$1" | sed 's/^/sample s/'
  echo 'test all with trout'
  echo 'control weir with trout'
  echo 'blank water with trout'
}

many_samples 76700 | "$PROGRAM" - > out 2> err
test ! -s err
grep -qx 'PLATE 50 OF 50' out
grep -qE '^weir +100 +10 +110 ' out
grep -qE ' s76700 +AF47 ' out
grep -qE ' mix 50 +AF48 ' out

# Withdraws every other one of those samples, which leaves the rest in their wells.
sample_steps() { awk '$2 ~ /^s[0-9]*[02468]$/ && $4 == 2 { print $2, $3 } /^PLATE [0-9]/' "$1"; }

{
  many_samples 76700
  seq 1 2 76700 | sed 's/^/withdraw s/'
} | "$PROGRAM" - > halved 2> err
seq 1 2 76700 | sed "s/.*/-: warning: sample 's&' isn't tested/" | diff - err
test "$(grep -cE '\bs[0-9]*[13579]\b' halved)" = 0
sample_steps out > before
test "$(wc -l < before)" -eq $((38350 + 50))
sample_steps halved | diff before -

# Keeps a plan of 50 plates, since fresh mixes would need too much trout-assay on the first. The
# samples that fill them all come too late for the example's own `test all` line.
{
  sed 's/3 x 6/32 x 48/' "$(dirname "$0")/../examples/withdrawn/short-assay.recipe"
  echo 'plates up to 50'
  echo 'ingredient buffer, pike-assay'
  printf 'recipe pike\n  buffer 16 uL\n  pike-assay 2 uL\n  sample 2 uL\n'
  seq 76700 | sed 's/^/sample s/'
  echo 'test all with pike'
  seq 38350 | sed 's/^/withdraw s/'
} | "$PROGRAM" - > out 2> err
grep -qx 'PLATE 50 OF 50' out
grep -qE '^trout-assay +11 +10 +21 +25$' out
test "$(grep -cE '^ *[0-9]+ +s[0-9]+ ' out)" = 38350
test "$(grep -c "below 'test all', and isn't tested with 'trout'" err)" = 38350
awk '/^Make/ && $6 != ++made { exit 1 }' out

# These are 100 million sets, which have to be counted without being listed.
{
  many_samples 15360 | sed '/^test/,$d; /weir/d'
  seq 6500 | sed 's/.*/recipe r& from trout/'
  echo "test all with $(seq 6500 | sed 's/^/r/' | paste -sd, -)"
} > too-many

code=0
"$PROGRAM" too-many > out 2> err || code=$?
test "$code: $(cat out err)" = '1: too-many: 65000 plates are needed, but the file allows 50'
