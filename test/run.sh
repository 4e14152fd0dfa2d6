#!/bin/sh
# Runs the built program, $PROGRAM, in an empty folder.
set -eu

expect_exit() {
  expected=$1
  shift
  code=0
  "$PROGRAM" "$@" > out 2> err || code=$?
  [ "$code" = "$expected" ] || { echo "$*: exited with $code, not $expected: $(cat err)"; exit 1; }
}

expect_text() {
  grep -qF -- "$2" "$1" || { echo "expected '$2' in $1, but got: $(cat "$1")"; exit 1; }
}

cat > padded.csv <<END
name,address,mask,run,ladder,locked,needs
Desk,10.101.1.10,255.255.0.0,stage,no,no,Node
Node,010.101.050.020,255.255.0.0,stage,yes,yes,
END
expect_exit 1 padded.csv
expect_text out 'could be 10.101.50.20 or, as inet_aton reads it, 8.101.40.16'

sed 's/010.101.050.020/10.101.50.20/' padded.csv > answered.csv
expect_exit 0 answered.csv
expect_text out '1 of 1 required connection passing'

# A report that was lost isn't a pass.
code=0
"$PROGRAM" answered.csv > /dev/full 2> err || code=$?
[ "$code" = 3 ] || { echo "a lost report exited with $code, not 3"; exit 1; }
expect_text err 'the report is incomplete'

printf 'name\n\377\n' > latin1.csv
expect_exit 2 latin1.csv
expect_text err 'UTF-8'
expect_exit 2 --scan latin1.csv answered.csv
expect_text err 'UTF-8'

expect_exit 0 --help
expect_text out usage
