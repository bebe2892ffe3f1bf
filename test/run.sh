#!/bin/sh
# Runs the built program, $PROGRAM, in an empty folder.
set -eu

# Checks that a poster is well-formed XML, and has this many drops.
expect_drops() {
  python3 -c 'import sys, xml.dom.minidom as xml; xml.parse(sys.argv[1])' "$1"
  test "$(grep -c "class=.drop." "$1")" = "$2"
}

"$PROGRAM" > first.svg
expect_drops first.svg 714

"$PROGRAM" --sample > company.csv
"$PROGRAM" company.csv --tap 'Baron von Splat' -o baron.svg
expect_drops baron.svg 714
if cmp -s first.svg baron.svg; then exit 1; fi

# Checks that a command is refused, and leaves the table as it was.
expect_table_kept() {
  status=0
  "$PROGRAM" "$@" 2> refusal.txt || status=$?
  test "$status" = 2
  grep -q 'is the table itself' refusal.txt
  "$PROGRAM" --sample | cmp - company.csv
}

# However the table arrives, and whatever --out calls it, it's kept.
ln -s company.csv link.csv
ln company.csv hard.csv
for out in company.csv "$PWD/company.csv" link.csv hard.csv; do
  for name in company.csv link.csv hard.csv; do expect_table_kept "$name" -o "$out"; done
  for stream in - /dev/stdin; do
    expect_table_kept "$stream" -o "$out" < company.csv
    expect_table_kept "$stream" -o "$out" <> company.csv
    cat company.csv | expect_table_kept "$stream" -o "$out"
  done
done

# Standard input can be a file or a pipe, and any other file can be saved over.
"$PROGRAM" - -o baron.svg < company.csv
cmp first.svg baron.svg
tr a b < company.csv > same-size.svg
cat company.csv | "$PROGRAM" - -o same-size.svg
cmp first.svg same-size.svg
"$PROGRAM" --sample | "$PROGRAM" - | cmp - first.svg

"$PROGRAM" --help | grep -q usage
