# Notes

## Open questions about the spec
- **Is a numeric ID a numeric column?** The spec says that likeness is judged across the numeric columns, so it is, and the small print lists it. `--label` or `--ignore` takes it out.
- **Do the columns count equally?** The spec doesn't say. Each is measured in its own standard deviations, so that grams don't outvote metres.
- **What makes the Last Drop strange?** It's taken to be the column with the largest share of the gap to the row that seized it. If the strangest row is the one tapped, the Last Drop can be an ordinary one.

## Rules that must always hold
1. Every usable row appears exactly once, and every other row is admitted in the small print.
2. The ice always seizes the drop most like any already frozen, and colour records that order.
3. Whichever row I tap, the same rows stay joined, even if some are equally alike.
4. All needles share one scale, and the poster's ruler is on it. None is stretched or shortened to look better.
5. Ornament can never be mistaken for data: ice is never red or gold, and nothing in the ring has the colour of ice but rows and their needles.
6. The acts are true: no two rows are more alike than the Pair, no needle is longer than the Leap, and the Last Drop, in the largest type, froze last.
