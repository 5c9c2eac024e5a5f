#!/bin/sh
# Exports 200,000 customers with the built program, $PROGRAM, and counts the records without its help.
set -eu
export LC_ALL=C

# One customer in ten needs a continuation, and one in a hundred won't fit. Half of those have a
# postcode that HELD has to mark.
awk 'BEGIN {
  print "id,name,street,city,postcode"
  for (i = 0; i < 20; i++) { long_name = long_name "é"; long_street = long_street "Long Road " }
  for (i = 0; i < 200000; i++) {
    postcode = i % 200 == 1 ? "02134" : "LS1"
    print i "," (i % 10 == 0 ? "x" long_name : "Ann Lee") "," (i % 100 == 1 ? long_street : "1 High St") ",Leeds," postcode
  }
}' > customers.csv

code=0
"$PROGRAM" customers.csv customers.dat > report || code=$?
test "$code" = 1
test "$(grep -c 'HELD BACK' report)" = 2000
test "$(grep -c '^C' customers.dat)" = 198000
test "$(grep -c '^X' customers.dat)" = 20000
test "$(tail -n 1 customers.dat | tr -d ' ')" = T000218000
test "$(awk 'length($0) != 179' customers.dat)" = ""

# This fails if any record ends in half a character.
iconv -f UTF-8 -t UTF-8 customers.dat > /dev/null

# Those held back come out in HELD, and giving it back unedited changes nothing.
code=0
"$PROGRAM" customers.csv first.dat --held held.csv > first_report || code=$?
test "$code" = 1
cmp report first_report
test "$(wc -l < held.csv)" -eq 2001
test "$(grep -c ",'02134," held.csv)" = 1000
code=0
"$PROGRAM" customers.csv second.dat --fixes held.csv --held again.csv > report || code=$?
test "$code" = 1
cmp customers.dat second.dat
cmp held.csv again.csv

# Corrected, and in reverse order, they give the file that a corrected list would.
shorten='s/Long Road[A-Za-z ]*/2 Long Road/'
{ head -n 1 held.csv; tail -n +2 held.csv | sed "$shorten" | sort -rn; } > fixes.csv
"$PROGRAM" customers.csv fixed.dat --fixes fixes.csv > report
grep -qx 'Corrected: 2000' report
sed "$shorten" customers.csv > corrected.csv
"$PROGRAM" corrected.csv corrected.dat > report
cmp corrected.dat fixed.dat
