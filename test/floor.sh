#!/bin/sh
# Checks 3,000 devices with --no-ladder, where each one up a ladder holds back a chain on the floor.
set -eu

# Thirty working chains each have to follow their first device to the rack's subnet. Those of the
# a's end up a ladder, and those of the b's don't.
awk 'BEGIN {
  print "name,address,mask,run,ladder,locked,needs"
  print "rack,10.101.0.1,16,stage,no,yes,"
  for (i = 1; i < 3000; i++) {
    chain = i < 2500 ? "a" : "b"
    needs = (i == 1 || i % 100 == 0) ? "rack" : chain (i - 1)
    address = "2.0." int(i / 250) "." (i % 250 + 1)
    print chain i "," address ",8,stage," (chain == "a" && i % 100 == 99 ? "yes" : "no") ",no," needs
  }
}' > rig.csv

code=0
"$PROGRAM" rig.csv > usual || code=$?
test "$code" = 1
grep -q '^After 2,999 changes: 0 queries, 0 duplicates, 2,999 of 2,999 ' usual

code=0
"$PROGRAM" --no-ladder rig.csv > report || code=$?
test "$code" = 1
grep -q '^After 500 changes: 0 queries, 0 duplicates, 2,974 of 2,999 ' report
test "$(grep -c '^  a.* and rack: it may take a ladder\.$' report)" = 25

sed 's/,yes,no,/,yes,yes,/' rig.csv > locked.csv
"$PROGRAM" locked.csv | grep '^  b.*: change the' > expected
grep ': change the' report | cmp - expected
