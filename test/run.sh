#!/bin/sh
# Runs the built program, $PROGRAM, in an empty folder.
set -eu

printf 'name,age\nAnn,1\nBo,2\n' > pets.csv
"$PROGRAM" pets.csv | grep -q Bo
"$PROGRAM" --help | grep -q usage
