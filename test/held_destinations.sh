#!/bin/sh
# Runs the built program, $PROGRAM, with each way of naming one file twice, or an edited HELD as HELD.
# Each such run is refused, and changes nothing.
set -eu
cp "$(dirname "$0")/../examples/customers.csv" in

mkdir -p folder/deep
ln -s . here
ln -s folder/deep deep_link
ln -s out link
ln -s link link_to_link
ln -s "$PWD/out" folder/full_link
ln -s ../../out folder/deep/up_link
ln -s in in_link
ln in in_hard_link

# The report goes to the file named report.
expect_exit() {
  expected=$1
  shift
  echo "expecting $expected: $*"
  code=0
  "$PROGRAM" "$@" > report 2> error || code=$?
  test "$code" = "$expected"
}

expect_refusal() {
  message=$1
  shift
  before=$(cat in out 2> /dev/null || echo "no OUT")
  expect_exit 2 "$@"
  grep -q "$message" error
  test ! -s report
  test "$(cat in out 2> /dev/null || echo "no OUT")" = "$before"
}

refuse_spellings_of_out() {
  for name in out ./out "$PWD/out" folder/../out here/out deep_link/../../out link link_to_link \
    folder/full_link deep_link/up_link; do
    expect_refusal 'the same file' in out --held "$name"
    expect_refusal 'the same file' in "$name" --held link
  done
}

refuse_spellings_of_out
echo earlier > out
refuse_spellings_of_out
ln out hard_link
expect_refusal 'the same file' in out --held hard_link

for name in in here/in in_link in_hard_link; do
  expect_refusal 'overwrite CUSTOMERS' in out --held "$name"
done

expect_exit 1 in /dev/null --held fixes
ln -s fixes fixes_link
ln fixes fixes_hard_link
for name in fixes here/fixes fixes_link fixes_hard_link; do
  expect_refusal 'HELD would overwrite FIXES' in out --fixes fixes --held "$name"
  expect_refusal 'OUT would overwrite FIXES' in "$name" --fixes fixes
done

for name in report here/report /dev/stdout /dev/fd/1; do
  expect_refusal 'where the report goes' in out --held "$name"
done

# A HELD may be saved again by any of its names, until it's edited.
for name in fixes here/fixes fixes_link fixes_hard_link; do
  expect_exit 1 in /dev/null --held "$name"
done

sed 's/,1004,/,1005,/' fixes > edited
cp edited fixes
ln -f fixes fixes_hard_link
for name in fixes here/fixes fixes_link fixes_hard_link /dev/fd/3; do
  expect_refusal "$name.*delete it or choose another name" in out --held "$name" 3<> fixes
  cmp edited fixes
done

# A device or a pipe isn't read, which might never end.
mkfifo pipe
expect_exit 3 in out --held pipe
expect_exit 1 in /dev/null --held /dev/zero

# The shell may have opened an empty file for it.
expect_exit 1 in /dev/null --held /dev/fd/3 3> opened
grep -q '^5,1004,' opened

# A folder can't be replaced, and then neither is OUT.
expect_exit 3 in out --held folder
test "$(cat out)" = earlier

# This only looks like OUT, since .. is taken after the link.
rm out
expect_exit 1 in out --held deep_link/../out
grep -q '^5,1004,' folder/out
grep -q '^T000000007' out

# All three outputs may be thrown away together.
code=0
"$PROGRAM" in /dev/null --held /dev/null > /dev/null || code=$?
test "$code" = 1
