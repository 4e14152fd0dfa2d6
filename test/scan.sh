#!/bin/sh
# Checks 3,000 padded devices against a scan of 12,250 addresses.
set -eu

# Each of 750 subnets has a chain of four addresses, in which one's octal reading is the next one's
# decimal. Its devices all read them as decimal, or all as octal, or else all five readings answer.
awk 'BEGIN {
  print "name,address,mask,run,ladder,locked,needs" > "rig.csv"
  print "run: stage" > "scan.txt"
  split("21 17 15 13 11", chain, " ")
  for (i = 0; i < 750; i++) {
    subnet = "10." int(i / 250) "." (i % 250) "."
    kind = i % 3
    for (j = 1; j <= 4; j++) {
      name = "d" i "-" j
      print name "," subnet "0" chain[j] ",8,Stage,no,no," > "rig.csv"
      print subnet chain[j + kind % 2] > "scan.txt"
      if (kind < 2) print name, subnet chain[j + kind] > "settled"
    }
    if (kind == 2) print subnet chain[5] > "scan.txt"
    for (j = 0; j < 12; j++) {
      print subnet (106 - j) > "scan.txt"
      print "  " subnet (95 + j) " on Stage" > "unlisted"
    }
  }
}'

# It takes about a tenth of a second. The rest is room for a busy machine.
code=0
timeout 10 "$PROGRAM" --scan scan.txt rig.csv > report || code=$?
test "$code" = 1
grep -qx 'Scan: 2,000 settled, 9,000 not on the sheets, 0 silent\.' report
sed -n 's/^  \([^:]*\):.* The scan found \(.*\)\.$/\1 \2/p' report | cmp - settled
grep ' on Stage$' report | cmp - unlisted
