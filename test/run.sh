#!/bin/sh
# Runs the built program on a small map, on one that it must refuse, and on a very large mirror.
set -e

printf '*A  *B\n  .C\n' > front
printf '.B  *A\n  *C\n' > rear
"$PROGRAM" front rear > out
grep -qx '  rear: flipped' out
grep -qx 'Batch 3: 1 segment' out

printf '*A  *B\n' > ambiguous
code=0
"$PROGRAM" front ambiguous > out 2> err || code=$?
[ "$code" = 1 ]
[ ! -s out ]
grep -q 'ambiguous: its marks leave the orientation ambiguous' err

if [ -c /dev/full ]; then
  code=0
  "$PROGRAM" front > /dev/full 2> err || code=$?
  [ "$code" = 2 ]
fi

# Writes a hexagon of 1,000,519 segments. $1 is 1 from the front or -1 from the rear, and the
# segments are dirty in the rows whose number has the parity $2.
hexagon() {
  awk -v side="$1" -v parity="$2" 'BEGIN {
    for (r = -577; r <= 577; r++) {
      inset = r < 0 ? -r : r
      for (i = 0; i < inset; i++) printf "  "
      for (x = inset - 1154; x <= 1154 - inset; x += 2) {
        at = (x * side) "," r
        mark = at == "0,0" ? "A" : at == "2,0" ? "B" : at == "1,1" ? "C" : " "
        printf "%s%s  ", inset % 2 == parity ? "*" : ".", mark
      }
      print ""
    }
  }'
}

{ printf 'face: front\nsegments: 1000519\n'; hexagon 1 0; } > front
{ printf 'face: rear\nsegments: 1000519\n'; hexagon -1 1; } > rear
"$PROGRAM" front rear --turn 1 > out
grep -q ' 0 clean (.), 1000519 dirty' out

# As in a hexagon of seven, the center's batch is two short of the others.
[ "$(grep '^Batch' out)" = "Batch 1: 333,505 segments
Batch 2: 333,507 segments
Batch 3: 333,507 segments" ]

# The front alone has 577 separate dirty rows, each of odd length. So two batches are enough, and
# the first has one more segment from each row. Its picture and its lists have to count the same.
"$PROGRAM" front --flip > out
[ "$(grep '^Batch' out)" = "Batch 1: 250,274 segments
Batch 2: 249,697 segments" ]
[ "$(awk '/^Cleaning batches/ { drawing = 1 }
  /^Batch/ { drawing = 0; batch++; next }
  drawing { drawn[1] += gsub(/1/, ""); drawn[2] += gsub(/2/, "") }
  batch { listed[batch] += NF }
  END { print drawn[1], listed[1], drawn[2], listed[2] }' out)" = "250274 250274 249697 249697" ]

# However few or many the spares, a million due segments are each listed once, within the limit.
for spares in 1 4 1000 1000000; do
  "$PROGRAM" front rear --spares "$spares" > out
  awk -v spares="$spares" '/^Batch/ { batches++; size = 0; next }
    batches { listed += NF; size += NF; if (size > spares) too_large = 1 }
    END { exit too_large || listed != 1000519 || batches >= 1000519 / spares + 3 }' out
done

# Logging the first of those three batches leaves the other two, as does the map that's then saved.
sed -n '/^Batch 1:/,/^Batch 2:/p' out | grep -v '^Batch' > log
sed -n '/^Batch 2:/,$p' out | sed 's/^Batch 2/Batch 1/; s/^Batch 3/Batch 2/' > left
"$PROGRAM" front rear --spares 1000000 --cleaned log --save next > out
grep -qx 'Cleaned since the maps were made: 333,505 segments' out
sed -n '/^Batch 1:/,$p' out | cmp - left
[ "$(head -n 2 next)" = "face: front
segments: 1000519" ]
"$PROGRAM" next --spares 1000000 | sed -n '/^Batch 1:/,$p' | cmp - left

# Prints the entries of the batches whose number is from $1 to $2, one on each line.
entries() {
  awk -v first="$1" -v last="$2" '/^Batch/ { batch++; next }
    batch >= first && batch <= last { for (i = 1; i <= NF; i++) print $i }'
}

# If the last of the three is urgent, it comes first. The logged one is only listed as not due.
entries 2 2 < left > last
cat log last > oil
"$PROGRAM" front rear --cleaned log --urgent oil --save urgent-next > out
grep -qx 'Urgent, but not due: 333,505 segments' out
entries 1 1 < out | cmp - last
cmp next urgent-next

# The report and the saved map are the same if the log and the list come in many files.
split -l 100 log log.
split -l 1000 oil oil.
"$PROGRAM" front rear $(printf ' --urgent %s' oil.*) $(printf ' --cleaned %s' log.*) \
  --save split-next | cmp - out
cmp next split-next

# Without the log, 667,012 urgent segments are due, and each touches others. With four spares they
# fill the first 166,753 batches, and the rest still follow.
"$PROGRAM" front rear --spares 4 --urgent oil > out
entries 1 166753 < out | LC_ALL=C sort > first
awk '{ for (i = 1; i <= NF; i++) print $i }' oil | LC_ALL=C sort | cmp - first
[ "$(entries 166754 1000519 < out | wc -l)" -eq 333507 ]

# All but the first of those batches are also listed as waiting.
sed -n '/^Batch 2:/,/^Batch 166754:/p' out | sed '$d' > waiting
sed -n '/^Urgent, but/,/^$/p' out | sed '$d; s/^Urgent, but waits for batch/Batch/' | cmp - waiting

# Saving doesn't follow a link, write to a device or make a folder.
ln -s nowhere link
for name in link /dev/null nowhere/next; do
  code=0
  "$PROGRAM" front --save "$name" > out 2> err || code=$?
  [ "$code" = 2 ]
  [ ! -s out ]
  [ ! -e nowhere ]
  grep -q "^honeycomb: $name: " err
done
