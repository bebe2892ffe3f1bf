#!/bin/sh
# Runs the built program, $PROGRAM, in an empty folder.
set -eu

# Checks that a poster is well-formed XML, and has this many drops.
expect_drops() {
  python3 -c 'import sys, xml.dom.minidom as xml; xml.parse(sys.argv[1])' "$1"
  test "$(grep -c "class=.drop." "$1")" = "$2"
}

"$PROGRAM" > first.svg
expect_drops first.svg 714

"$PROGRAM" --sample > company.csv
"$PROGRAM" company.csv --tap 'Baron von Splat' -o baron.svg
expect_drops baron.svg 714
if cmp -s first.svg baron.svg; then exit 1; fi

# Checks that a command is refused with this message, prints nothing, and leaves the table as it was.
expect_table_kept() {
  message=$1 status=0
  shift
  "$PROGRAM" "$@" > printed.txt 2> refusal.txt || status=$?
  test "$status" = 2
  test ! -s printed.txt
  grep -q "$message" refusal.txt
  "$PROGRAM" --sample | cmp - company.csv
}

# However the table arrives, or if another performs, and whatever --out calls it, it's kept.
own='is the table itself' other="isn't a poster"
printf 'name,x\nAnn,1\nBob,2\n' > duo.csv
mkdir links
ln -s company.csv link.csv
ln -s ../link.csv links/far.csv
ln company.csv hard.csv
for out in company.csv "$PWD/company.csv" link.csv links/far.csv hard.csv; do
  for name in company.csv link.csv hard.csv; do expect_table_kept "$own" "$name" -o "$out"; done
  for stream in - /dev/stdin; do
    expect_table_kept "$own" "$stream" -o "$out" < company.csv
    expect_table_kept "$own" "$stream" -o "$out" <> company.csv
    cat company.csv | expect_table_kept "$own" "$stream" -o "$out"
    sed '$d' company.csv | expect_table_kept "$other" "$stream" -o "$out"
  done
  expect_table_kept "$other" duo.csv -o "$out"

  # It doesn't become a stream by being where standard output goes.
  if "$PROGRAM" duo.csv -o "$out" >> company.csv 2> refusal.txt; then exit 1; fi
  "$PROGRAM" --sample | cmp - company.csv
done

# Standard input can be a file or a pipe, and a poster can be saved over, even through a link.
"$PROGRAM" - -o baron.svg < company.csv
cmp first.svg baron.svg
tr a b < company.csv | sed '1s/^..../<svg/' > same-size.svg
ln -s ../same-size.svg links/poster.svg
cat company.csv | "$PROGRAM" - -o links/poster.svg
cmp first.svg same-size.svg
"$PROGRAM" --sample | "$PROGRAM" - | cmp - first.svg

# A link to nothing yet, a device and a pipe have nothing to lose.
ln -s new.svg dangling.svg
"$PROGRAM" -o dangling.svg
cmp first.svg new.svg
"$PROGRAM" -o /dev/null
mkfifo pipe
timeout 60 cmp first.svg pipe &
"$PROGRAM" -o pipe
wait $!

# A standard stream is added to, even if it leads to a file that has words in it. The count
# of rows left out comes after the poster.
echo 'ice-chart: of 716 rows, 2 left out and 0 filled' > tally.txt
ln -s /dev/stdout stream
for out in /dev/stdout /dev/stderr /dev/fd/1 /dev/fd/2 stream; do
  echo 'Roll up!' > log.txt
  "$PROGRAM" -o "$out" >> log.txt 2>&1
  echo 'Roll up!' | cat - first.svg tally.txt | cmp - log.txt
  "$PROGRAM" -o "$out" > log.txt 2>&1
  cat first.svg tally.txt | cmp - log.txt
done

# A count that can't be written doesn't spoil the poster, and a poster that can't be has no count.
"$PROGRAM" > told.svg 2> /dev/full
cmp first.svg told.svg
if "$PROGRAM" > /dev/full 2> refusal.txt; then exit 1; fi
if grep -q 'left out' refusal.txt; then exit 1; fi

"$PROGRAM" --help | grep -q usage
