#!/bin/sh
# Runs the built program, $PROGRAM, in an empty folder.
set -eu

# Checks that a poster is well-formed XML, and has this many drops.
expect_drops() {
  python3 -c 'import sys, xml.dom.minidom as xml; xml.parse(sys.argv[1])' "$1"
  test "$(grep -c "class=.drop." "$1")" = "$2"
}

"$PROGRAM" > first.svg
expect_drops first.svg 714

"$PROGRAM" --sample > company.csv
"$PROGRAM" company.csv --tap 'Baron von Splat' -o baron.svg
expect_drops baron.svg 714
if cmp -s first.svg baron.svg; then exit 1; fi

"$PROGRAM" --help | grep -q usage
