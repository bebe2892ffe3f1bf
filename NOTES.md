# Notes

## Rules that must always hold
1. Every usable row appears exactly once, and every other row is admitted in the small print. So every line of my table that isn't empty belongs to the header, to a drop or to an admitted row, and the poster tells me wherever several lines became one row. An empty row above the header counts as an empty line.
2. The ice always seizes the drop most like any already frozen, and colour records that order.
3. Whichever row I tap, the same rows stay joined, even if some are equally alike.
4. All needles share one scale, and the poster's ruler is on it. None is stretched or shortened to look better.
5. Ornament can never be mistaken for data: ice is never red or gold, and nothing in the ring has the colour of ice but rows and their needles.
6. The acts are true: no two rows are more alike than the Pair, no needle is longer than the Leap, and the Last Drop, in the largest type, froze last.
7. `--out` never destroys a file that isn't a poster or other SVG.
8. The same numbers give the same crystal, and the same rows and column in the acts, however they're dressed, so long as the separator and the decimal mark come out the same. That includes writing a zero as `$-`. Nor do empty rows above the header change any join or act, but for row numbers.
9. A filled number is never passed off as mine, and none of mine is ever replaced.
10. In a column judged by ratio, a doubling counts the same at any size.
11. My table is split by the rule in README.md, or refused.
12. In a crystal of up to 20 rows, no needle lies along another that it meets. Only usable rows count towards the 20, and each twin counts. Needles that meet at near twins are kept apart too.

## Other rules
These add to SPEC.md and README.md.

### Splitting the file
- Above the header, a row is empty if splitting it at any one of the four separators leaves only empty cells. So `,,` is skipped even above a table of semicolons, and so is a line of spaces, but `,;` isn't. Such a row has no say in the separator, and the poster doesn't mention it. Below the header, an empty line isn't a row, but a line of spaces or `,,` is.
- No option has a say in which marks are candidates for the separator. Nor is a mark one if splitting at it leaves a quote unclosed or misplaced. Only a plain space sets a candidate aside, and a tab doesn't.
- In the header, a quote only opens at the start, or after one of the four separators, with or without spaces between. So the one in `5"` hides nothing. A quote that's never closed refuses the whole table.
- A table has one column if its header has no separator outside quotes, so a lone heading such as `mass, kg` needs them.
- Lines count from 1, empty ones included, and end at LF, CRLF or a lone CR. Outside quotes, a lone CR only ends a row if the first row ends with one. Otherwise it's read as a space.
- Each cell is trimmed, each run of spaces or line breaks in it becomes one space, and invisible marks that set the direction of text are dropped. All the other rules see it that way.
- A row has the right width if it has as many cells as the header. Extra empty cells are allowed.

### Numbers
- A number is a decimal, such as `-1.5` or `2e3`, and may be dressed. `NaN`, `12,34,567`, `5 kg`, `$5%` and `(-5)` aren't numbers.
- Only the digits before the decimal mark are grouped, by one mark throughout, and the two apostrophes are different marks. The first group has one to three digits, and doesn't begin with 0.
- A number may have one sign, which is `+`, `-`, `−` or brackets for minus, and no space follows it. The unit goes inside or outside the sign, with or without a space, as in `-$5`, `$-5`, `($5)`, `$(5)` and `(5)%`.
- An accounting zero is a currency sign and one `-` or `−`, in either order and with or without a space, and it has that unit. `-%` and `($-)` aren't numbers.

### Columns and names
- Only the rows under the header that have the right width and aren't empty have a say in the decimal mark, in whether a column is numeric, and in its units and its median. They have it even if they're left out. Columns named by `--label` or `--ignore` have no say in the decimal mark, and `--fill` has none in which columns are numeric.
- A bare number goes with any unit. If units are mixed, the refusal names the first such column, with its first two units.
- Without `--label`, rows are named by the non-numeric column with the most different values. A row with no name is called "Row N".
- A name or a column on the command line may differ in case and spacing, but an exact name wins. A name that several rows share is refused. If several columns share one, `--ignore` takes them all, `--ratio` all that are judged, and `--label` the first.
- Each `--ratio` that names no judged column is refused with the name as it was typed. That comes before any complaint that no column is numeric, or that units are mixed.

### Rows that are left out or filled
- The reason for leaving a row out names the first column that has no number that will do, and couldn't be filled. By ratio, it's "no number above zero for pop", whatever the cell holds. If no row is left, the refusal says that `--ratio` needs such numbers.
- `--fill` fills any judged cell that isn't a number, empty or not. Of two middle numbers the median is the lower, and it's written like the first cell that holds it.
- A filled row is measured, and tapped by its usual name, like any other, so it may be another's twin.
- The line on standard error comes once the poster is printed or saved, even for the made-up company. Its counts have no commas.

### Gaps and acts
- The columns count equally, and their standard deviations are those of the usable rows. A column that never varies adds nothing to any gap.
- Gaps are worked out in binary, to about 16 digits. Numbers that agree that far may count as the same, and a gap below about 1e-162 counts as none. By ratio that can be 14 digits, or 12 in a column that spans hundreds of powers of ten.
- Two gaps count as equal only if they come out exactly the same. They always do if no column is judged by ratio, the rows hold whole numbers of up to 15 digits, and the two pairs differ by the same amount in each column. Other gaps that are equal on paper, such as those of equal ratios, may be told apart by rounding, in the same way for any tap. So of 0.1, 0.2 and 0.3, the Pair is 0.2 and 0.3.
- Equal gaps go to the two rows that come first in the table, by the earlier row and then by the later. For the Leap, they go to those that come last.
- The Last Drop's strange column is found against the row that seized it, or if it has a twin, against the nearest row that differs. Of columns with exactly equal shares, the first is billed. If all the rows are the same, there's none. If the strangest row is the one tapped, the Last Drop can be an ordinary one.
- A table of one row gets a poster with no Pair and no Leap.

### The poster
- The strange column is billed in capitals, and the line below gives its heading as it's written, as in "Its t is 40". That line quotes numbers as their cells have them, with `*` after one that was filled.
- A name, a heading or a number that's too long for its place is cut short with "…". A filled one's `*` still follows it, and so does a heading's "(by ratio)". A name that ends in `*` of its own looks just like a filled one.
- Twins and near twins are nested, with the earliest outermost. Other drops may overlap in a crowd, but a larger one is never painted over a smaller. A drop counts as one that may be hidden if other drops cover all of its corners.
- After its list of columns, the small print tells of decimal commas, rows that were left out, rows that were filled and rows that run over several lines, in that order. It says "No row was left out" if that's so, and otherwise leaves out what doesn't apply. The poster grows to fit it.
- Each of those lists of rows is in the table's order, and names up to 30. Beyond that they're all given by number, as in "x is 20 for rows 3, 5–9."
- A row that runs on is listed whether it's usable or not, as `Bob (row 3, lines 3–6)`, and so is the header, under its own row number. Lines that a lone CR joins are listed in the same words, though no quote is to blame.

### Saving
- `--out` is refused if it's the table itself, even by way of a link or a pipe, or if it's an exact copy of it.
- The rule for replacing a file holds through links, and for `--sample` too. So an SVG that begins with `<?xml` is kept, and so is a file that can't be read. A table or a tap that can't be used is reported first.
- New files, pipes and devices are always written. So are `/dev/stdout`, `/dev/stderr` and a link straight to either, even if the stream is redirected to a file.
