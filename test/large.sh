#!/bin/sh
# Runs the built program, $PROGRAM, on recipes with 100 hop additions, and so about 200 figures and 100
# formulas. It tries a plain change, conflicts, a group, a share that the group can't have, and limits.
set -eu

mkdir brews
recipe=brews/large.recipe
{
  echo 'batch: 20.0'
  for i in $(seq 100); do printf 'hop %s: 10.0\nibu %s: ?\nibu %s = hop %s * 2 / batch\n' $i $i $i $i; done
  echo 'total: ?'
  echo "total = $(seq -s ' + ' -f 'ibu %g' 100)"
} > $recipe
cp $recipe grouped.recipe
echo "Together: $(seq -s ', ' -f 'hop %g' 100)" >> grouped.recipe

# The blanks are worked out, and then one hop takes a change in the total.
"$PROGRAM" --once brews > /dev/null
grep -qx 'total: 100' $recipe

sed -i 's/^total: .*/total: 110/' $recipe
test "$("$PROGRAM" --once brews)" = 'large.recipe: hop 100 10.0 -> 110.0, ibu 100 1.000 -> 11.000'

# With the hops and the batch locked, another total is a conflict.
sed -i 's/^total: .*/total: 50/; s/^\(hop .*\|batch.*\)/& locked/' $recipe
if "$PROGRAM" --once brews > /dev/null; then echo "the conflict wasn't found"; exit 1; fi
grep -q 'Conflict: .* total at 50 (just typed)' $recipe

# A hundred conflicts all stand while he types a figure that none of them names.
sed -i 's/^\(ibu [0-9]*\): .*/\1: 7/; s/^total: .*/total: 700/' $recipe
"$PROGRAM" --once brews > before || test $? = 1
echo 'rating: 4' >> $recipe
"$PROGRAM" --once brews > after || test $? = 1
test "$(grep -c Conflict after)" = 100
cmp before after

# With all the hops in a group, they share a change within 10 seconds.
mkdir scaled
recipe=scaled/grouped.recipe
mv grouped.recipe $recipe
"$PROGRAM" --once scaled > /dev/null
sed -i 's/^total: .*/total: 110/' $recipe
timeout 10 "$PROGRAM" --once scaled > /dev/null
test "$(grep -cx 'hop [0-9]*: 11.0' $recipe)" = 100
test "$(grep -cx 'ibu [0-9]*: 1.100' $recipe)" = 100
grep -qx 'batch: 20.0' $recipe

# A share that the group can't have is a conflict, and doesn't take all 100 to zero.
mkdir shared
{ printf 'share: ?\nhop 1 = (hop 1 + hop 2) * share / 100\n'; grep -v balance $recipe; } > shared/a.recipe
"$PROGRAM" --once shared > /dev/null
sed -i 's/^share: .*/share: 60/' shared/a.recipe
timeout 60 "$PROGRAM" --once shared > noted || test $? = 1
grep -q 'lines 2 and 306 .* with share at 60 (just typed)' noted
test "$(grep -cx 'hop [0-9]*: 11.0' shared/a.recipe)" = 100

# A limit on each hop brings them all back, and one that's locked beyond its limit is named.
sed -i 's/^total: .*/total: ?/' $recipe
seq -f 'hop %g <= 8.25' 100 >> $recipe
timeout 20 "$PROGRAM" --once scaled > /dev/null
test "$(grep -cx 'hop [0-9]*: 8.25' $recipe)" = 100
sed -i '/^Together/d; s/<= 8.25/<= 8/' $recipe
timeout 20 "$PROGRAM" --once scaled > /dev/null
test "$(grep -cx 'hop [0-9]*: 8.0' $recipe)" = 100
grep -qx 'total: 80' $recipe
sed -i 's/^hop .*: 8.0/& locked/; s/<= 8/<= 7/' $recipe
"$PROGRAM" --once scaled > noted || test $? = 1
test "$(grep -c 'the formula on line .* with hop [0-9]* at 8.0 (locked)' noted)" = 100
