#!/bin/sh
# Checks a rig of 1,000 devices, types the suggested changes into its sheet, and checks it again.
set -eu

# Every tenth device is the house's, and locked. The rest have a mix of subnets and masks, and some
# still have their factory address.
awk 'BEGIN {
  print "name,address,mask,run,ladder,locked,needs"
  print "d0,2.200.0.1,255.0.0.0,stage,no,no,"
  split("255.0.0.0 255.255.0.0 255.255.255.0", masks, " ")
  for (i = 1; i < 1000; i++) {
    host = int(i / 250) "." (i % 250 + 1)
    is_locked = i % 10 == 0
    address = (is_locked || i % 4 == 1) ? "10.101." host : (i % 7 == 0) ? "2.0.0.1" : "2.1." host
    mask = is_locked ? "255.255.0.0" : masks[i % 3 + 1]
    printf "d%d,%s,%s,stage,%s,%s,d0\n", i, address, mask, i % 5 < 2 ? "yes" : "no", is_locked ? "yes" : "no"
  }
}' > before.csv

code=0
"$PROGRAM" before.csv > report || code=$?
test "$code" = 1
grep -q '^After .* changes: 0 queries, 0 duplicates, 999 of 999 ' report

awk '
  NR == FNR {
    if ($3 != "change") next
    for (i = 4; i <= NF; i++) {
      if ($i != "from") continue
      value = $(i + 3)
      sub(/[.,]$/, "", value)
      new[$1, $(i - 1)] = value
    }
    next
  }
  ($1, "address") in new { $2 = new[$1, "address"] }
  ($1, "mask") in new { $3 = new[$1, "mask"] }
  { print }
' report FS=, OFS=, before.csv > after.csv

"$PROGRAM" after.csv > report
grep -q '^As written: 0 queries, 0 duplicates, 999 of 999 ' report

grep ',yes,d0$' before.csv > locked_before
grep ',yes,d0$' after.csv > locked_after
cmp locked_before locked_after
