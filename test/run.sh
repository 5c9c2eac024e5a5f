#!/bin/sh
# Runs the built program, $PROGRAM, on README.md's example.
set -eu
examples=$(dirname "$0")/../examples

code=0
"$PROGRAM" "$examples/customers.csv" customers.dat > report || code=$?
test "$code" = 1
diff "$examples/report.txt" report
cmp "$examples/customers.dat" customers.dat

# Without the customer who won't fit, the file is the same and the run is a success.
grep -v '^1004,' "$examples/customers.csv" > fitting.csv
"$PROGRAM" fitting.csv fitting.dat > report
cmp customers.dat fitting.dat

# A link to the input is still the input.
ln -s fitting.csv link
code=0
"$PROGRAM" fitting.csv link 2> error || code=$?
test "$code" = 2
grep -q 'would overwrite' error

# The report mustn't follow the trailer down a pipe to the mailing house.
{ "$PROGRAM" "$examples/customers.csv" /dev/stdout 2> error || echo $? > code; } | cat > piped
test "$(cat code)" = 2
test ! -s piped
