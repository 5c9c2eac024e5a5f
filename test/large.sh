#!/bin/sh
# Exports 200,000 customers with the built program, $PROGRAM, and counts the records without its help.
set -eu
export LC_ALL=C

# One customer in ten needs a continuation, and one in a hundred won't fit.
awk 'BEGIN {
  print "id,name,street,city,postcode"
  for (i = 0; i < 20; i++) { long_name = long_name "é"; long_street = long_street "Long Road " }
  for (i = 0; i < 200000; i++) {
    print i "," (i % 10 == 0 ? "x" long_name : "Ann Lee") "," (i % 100 == 1 ? long_street : "1 High St") ",Leeds,LS1"
  }
}' > customers.csv

code=0
"$PROGRAM" customers.csv customers.dat > report || code=$?
test "$code" = 1
test "$(grep -c 'HELD BACK' report)" = 2000
test "$(grep -c '^C' customers.dat)" = 198000
test "$(grep -c '^X' customers.dat)" = 20000
test "$(tail -n 1 customers.dat | tr -d ' ')" = T000218000
test "$(awk 'length($0) != 179' customers.dat)" = ""

# This fails if any record ends in half a character.
iconv -f UTF-8 -t UTF-8 customers.dat > /dev/null
