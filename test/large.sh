#!/bin/sh
# Runs each command on far more towns than an atlas has: 20 overlapping charts of 100 towns each.
# The 1,050 towns lie along one road, 1 km apart, so every right answer is known.
set -eu

awk 'BEGIN {
  for (chart = 0; chart < 20; chart++) {
    file = "chart" chart
    print "units: km" > file
    for (row = 0; row < 100; row++) {
      for (column = 0; column < row; column++) printf "%d ", row - column > file
      print "T" (chart * 50 + row) > file
    }
    close(file)
  }
  for (town = 0; town < 1050; town++) print "T" town > "trip"
  print "T0" > "trip"
}'

"$PROGRAM" check chart* > out
grep -qx 'Checked 75,725 distances among 1,050 towns: none is in doubt.' out

"$PROGRAM" tour trip chart* > out
grep -qE '^Total +~2098 km  1 leg is estimated$' out

"$PROGRAM" merge chart* > out
awk '/T[0-9]+$/ {
  town[count++] = substr($NF, 2)
  if (NF != count) exit 1
  for (column = 1; column < NF; column++) {
    expected = town[count - 1] - town[column - 1]
    # A chart has two runs of 50 towns, so towns that are further apart have to be estimates.
    runs = int(town[count - 1] / 50) - int(town[column - 1] / 50)
    if (sub("~", "", $column) != (runs > 1 || runs < -1)) exit 1
    if ($column + 0 != (expected < 0 ? -expected : expected)) exit 1
  }
} END { if (count != 1050) exit 1 }' out

"$PROGRAM" merge --brief chart* > brief
head -n 1051 out | cmp - brief

# A ring of 1,050 towns has no third towns. Its one long entry is flagged, with the whole way round.
awk 'BEGIN {
  print "units: km\nT0"
  for (row = 1; row < 1050; row++) {
    for (column = 0; column < row - 1; column++) printf "%s ", (row - column == 1049 ? 9000 : "-")
    print "1 T" row
  }
}' > ring
"$PROGRAM" check ring > out || [ $? = 1 ]
grep -q '^? T0 to T1049: more than 20% longer than the 1049 km through T1, T2, .*, T1048$' out
[ "$(grep -c ' is 1 km in ring line ' out)" -eq 1049 ]
grep -qx 'Checked 1,050 distances among 1,050 towns: 1 to look up again.' out

# A second spelling of every town is warned of by all three commands, in the same order.
for chart in chart*; do sed 's/T/T./' "$chart" > "dotted-$chart"; done
"$PROGRAM" check chart* dotted* > out || [ $? = 1 ]
sed -e '$d' -e '/^$/d' -e 's/^/# /' out > warnings
[ "$(wc -l < warnings)" -eq 2100 ]

"$PROGRAM" tour trip chart* dotted* > out
grep -qE '^Total +~2098 km  1 leg is estimated$' out
tail -n 2100 out | cmp - warnings

"$PROGRAM" merge chart* dotted* > out
tail -n 2100 out | cmp - warnings

# A plan of all 1,050 towns, with every 17th booked and the 16 between each two listed backwards.
awk 'BEGIN {
  for (start = 0; start < 1049; start += 17) {
    print "* T" start
    for (town = start + 16; town > start; town--) if (town < 1049) print "T" town
  }
  print "* T1049"
  print "T0"
}' > jumbled
"$PROGRAM" plan jumbled chart* dotted* > planned
[ "$(head -n 1 planned)" = 'Reordered. Total as listed: ~3948 km' ]
"$PROGRAM" tour trip chart* dotted* > out
tail -n +3 planned | cmp - out

# A brief tour loses the line about ~, and keeps all the warnings.
"$PROGRAM" tour --brief trip chart* dotted* > brief
grep -v '^# ~ ' out | cmp - brief

# The whole trip has no limit: this one has 100,000 stops, and none of them can move.
awk 'BEGIN { for (stop = 0; stop < 100000; stop++) print "T" stop % 2 }' > shuttle
"$PROGRAM" plan shuttle chart0 > out
[ "$(head -n 1 out)" = 'The order as listed is already the best.' ]
grep -qE '^Total +99999 km$' out
