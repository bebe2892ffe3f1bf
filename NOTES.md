# Notes

## Rules that must always hold
1. Every usable row appears exactly once, and every other row is admitted in the small print.
2. The ice always seizes the drop most like any already frozen, and colour records that order.
3. Whichever row I tap, the same rows stay joined, even if some are equally alike.
4. All needles share one scale, and the poster's ruler is on it. None is stretched or shortened to look better.
5. Ornament can never be mistaken for data: ice is never red or gold, and nothing in the ring has the colour of ice but rows and their needles.
6. The acts are true: no two rows are more alike than the Pair, no needle is longer than the Leap, and the Last Drop, in the largest type, froze last.
7. `--out` never destroys a file that isn't a poster or other SVG.
8. Every line of my table that isn't empty belongs to the header, to a drop or to an admitted row, and the poster tells me wherever several lines became one row. An empty row above the header counts as an empty line.
9. The same numbers give the same crystal, and the same rows and column in the acts, however they're dressed, so long as the separator and the decimal mark come out the same.
10. A filled number is never passed off as mine, and none of mine is ever replaced.
11. In a column judged by ratio, a doubling counts the same at any size.
12. My table is split by the rule in README.md, or refused.
13. Writing a zero as `$-`, or adding empty rows above the header, changes no join and no act, but for quoted figures and row numbers, so long as the separator and the decimal mark come out the same.
14. In a crystal of up to 20 rows, no needle lies along another that it meets.

## Other rules
- A column is numeric if at least half the rows have a number in it, not counting rows that are empty or of the wrong width. Neither `--fill` nor `--ratio` has a say in that.
- A number is a decimal, such as `-1.5` or `2e3`, and may be dressed. `NaN`, `12,34,567`, `5 kg`, `$5%` and `(-5)` aren't numbers.
- The digits before the decimal mark may be grouped in threes, by one mark throughout: `1,200.5`, `1 200`, `1'200` or `1’200`. The two apostrophes are different marks. The first group has one to three digits, and doesn't begin with 0.
- A number may have one unit, with or without a space: `$`, `€`, `£` or `¥` before or after, or `%` after. It doesn't change the value.
- A number may have one sign, which is `+`, `-`, `−` or brackets for minus. The unit goes inside or outside it, as in `-$5`, `$-5`, `($5)`, `$(5)` and `(5)%`. No space follows a sign.
- A currency sign and one `-` or `−`, in either order and with or without a space, is zero in that currency. `-`, `-%` and `($-)` aren't numbers.
- A bare number goes with any unit. A table is refused if a judged column has two units in rows of the right width, even rows that would be left out. The first such column is named, with its first two units.
- One decimal mark holds for the whole table. With the comma, the two marks swap jobs, as in `1.200,5`, and the small print says so after its list of columns.
- Without `--decimal`, the comma is taken only if more cells are numbers with it than with the point. The header, rows of the wrong width, and columns named by `--label` or `--ignore` aren't counted.
- A numeric ID is judged like any other numeric column, unless `--label` or `--ignore` takes it out.
- The columns count equally. Each is measured in its own standard deviations, so that grams don't outvote metres.
- A column that `--ratio` names is measured by the logarithms of its numbers, in their own standard deviations over the usable rows. The small print lists it as "pop (by ratio)", and those words follow even a heading that's cut short.
- Each `--ratio` has to name a judged column, or the table is refused with the name as it was typed. That comes before any complaint that no column is numeric, or that units are mixed. Columns that share the name but aren't judged stay that way.
- In a column judged by ratio, only a number above zero will do. A row that's left out for lack of one has "no number above zero for pop", whatever its cell holds. If no row is left, the refusal says that `--ratio` needs such numbers.
- With `--fill`, a cell there that has no number gets the median of the column's numbers above zero. A zero or a negative number is never filled, so its row is left out. The reason names the first column that has no number that will do, and couldn't be filled.
- A row is usable if it has a number in every numeric column, and as many cells as the header. Extra empty cells are allowed, and empty lines aren't rows, though below the header a line of spaces or `,,` is.
- With `--fill`, numbers in half of the judged columns are enough. Any other cell there, empty or not, is filled with the median of the column's numbers in all rows of the right width, usable or not. Of two middle numbers it's the lower, and it's written like the first cell that holds it.
- A filled row is measured, and tapped by its usual name, like any other, so it may be another's twin. Wherever the poster names it, `*` follows the name, even one that's cut short. A name that ends in `*` of its own is left as it is.
- If any row was filled, a paragraph after the one on rows left out gives each median and the rows that got it, in the table's order. Beyond 30 filled rows, they're all given by number, as in "x is 20 for rows 3, 5–9."
- Once a poster is printed or saved, if any row was left out or filled, standard error gets one line, such as `ice-chart: of 6 rows, 1 left out and 2 filled`. That goes for the made-up company too. Its counts have no commas, and the exit code stays 0.
- The table has to be UTF-8, and may be separated by commas, semicolons, tabs or bars. Its first row that isn't empty is the header, and is never skipped as a title. A quote that's never closed refuses the whole table.
- Above the header, a row is empty if splitting it at any one of the four marks leaves only empty cells. So `,,` is skipped even above a table of semicolons, and so is a line of spaces, but `,;` isn't. Such a row has no say in the separator, and the poster doesn't mention it.
- No option has a say in which marks are candidates. Nor is a mark one if splitting at it leaves a quote unclosed or misplaced.
- In the header, a quote only opens at the start, or after one of the four marks, with or without spaces between. So the one in `5"` hides no mark. Only a plain space sets a mark aside, and a tab doesn't.
- A table has one column if its header has no mark outside quotes, so a lone heading such as `mass, kg` needs them.
- A table of one column has no other separator to show, so an unquoted `1,5` is two cells, even with `--decimal comma`.
- Each cell is trimmed, each run of spaces or line breaks in it becomes one space, and invisible marks that set the direction of text are dropped. All the other rules see it that way.
- Rows are named by the non-numeric column with the most different values. A row with no name is called "Row N".
- A name or a column on the command line may differ in case and spacing, but an exact name wins. A name that several rows share is refused. If several columns share one, `--ignore` and `--ratio` take them all, and `--label` the first.
- Equal gaps go to the two rows that come first in the table, by the earlier row and then by the later. For the Leap, they go to those that come last.
- Gaps are worked out in binary, to about 16 digits, and two count as equal only if they come out exactly the same. They always do if no column is judged by ratio, the rows hold whole numbers of up to 15 digits, and the two pairs differ by the same amount in each column. Other gaps that are equal on paper, such as those of equal ratios, may be told apart by rounding, in the same way for any tap. So of 0.1, 0.2 and 0.3, the Pair is 0.2 and 0.3.
- A column that never varies adds nothing to any gap, and a gap below about 1e-162 counts as none. Numbers that agree to about 16 digits may count as the same. By ratio that can be 14 digits, or 12 in a column that spans hundreds of powers of ten.
- Twins and near twins are nested, with the earliest outermost. Other drops may overlap in a crowd, but a larger one is never painted over a smaller. The small print counts the drops that may be hidden, which are those with every corner covered. That count is enough: drops aren't shrunk, or columns rescaled, to bring them into sight.
- Only usable rows count towards the 20 of a small crystal, and each twin counts. Needles that meet at near twins are kept apart too.
- The strange column has the largest share of the Last Drop's gap to the row that seized it. If the strangest row is the one tapped, the Last Drop can be an ordinary one.
- That column is billed in capitals, and the line below gives its heading as it's written, as in "Its t is 40". That line quotes numbers as their cells have them, with `*` after one that was filled.
- If columns have exactly equal shares of the Last Drop's gap, the first is billed.
- If the Last Drop has a twin, its strange column is found against the nearest row that differs. If all the rows are the same, it has none.
- A table of one row gets a poster with no Pair and no Leap.
- Up to 30 rows that were left out are named. Beyond that they're all given by number, and the poster grows to fit.
- A quoted cell may run over several lines, as in any CSV. The small print's last paragraph lists each row that takes up more than one line, usable or not, in the table's order, as `Bob (row 3, lines 3–6)`. The header counts, and is listed under its own row number, which is 1 unless empty lines or rows come first. If no row runs on, there's no such paragraph.
- In that paragraph, lines count from 1, empty ones included, and end at LF, CRLF or a lone CR. Outside quotes, a lone CR only ends a row if the first row ends with one. Otherwise it's read as a space, and the lines that it joins are listed in the same words, though no quote is to blame.
- A name, a heading or a number that's too long for its place is cut short with "…".
- `--out` is refused if it's the table itself, even by way of a link or a pipe, or if it's an exact copy of it.
- Any other ordinary file, by its name or through a link, is replaced only if it's empty, begins with `<svg` or already holds exactly what would be written. That goes for `--sample` too. So an SVG that begins with `<?xml` is kept, and so is a file that can't be read. A table or a tap that can't be used is reported first.
- New files, pipes and devices are always written. So are `/dev/stdout`, `/dev/stderr` and a link straight to either, even if the stream is redirected to a file.
