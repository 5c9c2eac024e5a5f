#!/bin/sh
# Runs the built program, $PROGRAM, with each way of naming OUT and each way of collecting the report.
# Either each arrives whole and by itself, or the run is refused and writes nothing.
set -eu
examples=$(dirname "$0")/../examples

export_to() {
  code=0
  "$PROGRAM" "$examples/customers.csv" "$1" 2> error || code=$?
  echo "$code" > code
}

# Each of these collects standard output in the file named report.
redirected() { export_to "$1" > report; }
appended() { export_to "$1" >> report; }
piped() { export_to "$1" | cat > report; }

ln -s report report_link
ln -s out out_link

expect_both() {
  echo "expecting the file and the report: $1 $2"
  rm -f out report
  "$1" "$2"
  test "$(cat code)" = 1
  cmp "$examples/customers.dat" out
  cmp "$examples/report.txt" report
}

expect_refusal() {
  echo "expecting a refusal: $1 $2"
  rm -f out report
  "$1" "$2"
  test "$(cat code)" = 2
  test ! -s report
  grep -q 'where the report goes' error
}

for collected in redirected appended piped; do
  for out in out ./out out_link; do expect_both "$collected" "$out"; done
  for out in /dev/stdout /dev/fd/1; do expect_refusal "$collected" "$out"; done
done

for collected in redirected appended; do
  for out in report ./report "$PWD/report" report_link; do expect_refusal "$collected" "$out"; done
done

# A trial run may throw away the file, or the file and the report.
export_to /dev/null > report
cmp "$examples/report.txt" report
export_to /dev/null > /dev/null
test "$(cat code)" = 1
