#!/bin/sh
# Runs the built program, $PROGRAM, in an empty folder.
set -eu

# Checks that a poster is well-formed XML, and has this many drops.
expect_drops() {
  python3 -c 'import sys, xml.dom.minidom as xml; xml.parse(sys.argv[1])' "$1"
  test "$(grep -c "class=.drop." "$1")" = "$2"
}

"$PROGRAM" > first.svg
expect_drops first.svg 714

"$PROGRAM" --sample > company.csv
"$PROGRAM" company.csv --tap 'Baron von Splat' -o baron.svg
expect_drops baron.svg 714
if cmp -s first.svg baron.svg; then exit 1; fi

# Checks that a command is refused, and leaves the table as it was.
expect_table_kept() {
  status=0
  "$PROGRAM" "$@" 2> refusal.txt || status=$?
  test "$status" = 2
  grep -q 'is the table itself' refusal.txt
  "$PROGRAM" --sample | cmp - company.csv
}

ln -s company.csv link.csv
expect_table_kept company.csv -o link.csv
expect_table_kept link.csv -o company.csv
expect_table_kept - -o company.csv < company.csv

# Standard input can be a file or a pipe, and any other file can be saved over.
"$PROGRAM" - -o baron.svg < company.csv
cmp first.svg baron.svg
"$PROGRAM" --sample | "$PROGRAM" - | cmp - first.svg

"$PROGRAM" --help | grep -q usage
