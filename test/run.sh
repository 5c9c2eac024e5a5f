#!/bin/sh
# Runs the built program, $PROGRAM, on README.md's example.
set -eu
examples=$(dirname "$0")/../examples

code=0
"$PROGRAM" "$examples/customers.csv" customers.dat --held held.csv > report || code=$?
test "$code" = 1
diff "$examples/report.txt" report
cmp "$examples/customers.dat" customers.dat

# With a shorter name, the customer who was held back is sent.
sed 's/The Executors of the Estate of the late/Executors of/' held.csv > fixes.csv
"$PROGRAM" "$examples/customers.csv" corrected.dat --fixes fixes.csv > report
tail -n 5 report > totals
diff - totals << END
Corrected: 1
Sent: 4, of whom 1 with an optional field shortened
Held back: 0
Customers on whom the writers differ: 3
Trailer's count: 11 (old writer: 4)
END
grep -q '^C1004    Executors of Sir' corrected.dat

# Without the customer who won't fit, the file is the same and the run is a success.
grep -v '^1004,' "$examples/customers.csv" > fitting.csv
"$PROGRAM" fitting.csv fitting.dat > report
cmp customers.dat fitting.dat

# A link to the input is still the input.
ln -s fitting.csv link
code=0
"$PROGRAM" fitting.csv link 2> error || code=$?
test "$code" = 2
grep -q 'would overwrite' error

# The report mustn't follow the trailer down a pipe to the mailing house.
{ "$PROGRAM" "$examples/customers.csv" /dev/stdout 2> error || echo $? > code; } | cat > piped
test "$(cat code)" = 2
test ! -s piped
