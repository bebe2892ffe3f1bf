# The Astounding Instant Ice Chart

Tap one row of a CSV file and the rest freeze onto it by likeness, forming a branching crystal on a circus poster. The poster is an SVG.

    stet build && cp tmp/main ice-chart

    ./ice-chart -o first.svg                 # a made-up circus company performs
    ./ice-chart --sample > company.csv       # its table
    ./ice-chart company.csv --tap "Baron von Splat" -o baron.svg
    ./ice-chart company.csv --row 200 --ignore "custard pies" > no-pies.svg
    ./ice-chart countries.csv --ratio pop --ratio area > countries.svg

The table needs a header. Empty rows above it, such as `,,`, are skipped, but a title isn't. Rows are numbered as in a spreadsheet, so the header is row 1 unless empty ones come first. With no `--tap` or `--row`, the first usable row is tapped. `--label COLUMN` chooses the column that names the rows, `--ignore COLUMN` leaves one out, `--ratio COLUMN` judges one by ratio, and `-` reads standard input. The exit code is 1 for a table or a tap that can't be used, and 2 for a wrong option or a file that can't be read or written.

`--out` only replaces a file that's empty, begins with `<svg`, or already holds exactly what would be written. It leaves any other untouched, and exits with 2.

A quoted cell may run over several lines, so two ditto marks (`"`) in a column make one row of all the lines from the first to the second. The table can't say whether that's a slip or a long note. So the small print lists every row that takes up more than one line: up to 30 with their names and lines, and beyond that all by row number alone.

Time grows with the square of the rows: 20,000 take about 5 seconds, and 60,000 about a minute.

## Which mark separates the cells
A comma, a semicolon, a tab or a bar is a candidate if the header has it outside quotes, and splitting at it gives a numeric column, with either decimal mark. Tabs straight after a comma are only padding. A lone candidate is the separator. Of several, each that the header always follows with a space is set aside, so `name;mass, kg` over `Al;1,5` splits at the semicolon. With no candidate, only a table of one column is read.

**A table can't always settle this.** `team,W|L,points` over `Ash,10|2,30` gives numbers at the commas and at the bar. Unless exactly one of several candidates is left, the table is refused with `can't tell which mark separates the cells`. **Put quotes round the headings,** as in `team,"W|L",points`. If a second mark stands between the headings, as tabs that line up a table of semicolons do, take it out.

## Numbers as a spreadsheet saves them
Digits may be grouped in threes, as in `1,200.5`, `1 200`, `1'200` or `1’200`. A number may have one of `$`, `€`, `£` or `¥` before or after it, or `%` after it, which doesn't change its value. `-$5`, `−5` and `(5)` are all minus five. A currency sign with just a dash, as in `$-` or `− €`, is zero, but a dash alone isn't a number. A table is refused if a judged column mixes two units.

`--decimal comma` reads `1.200,5`, and `--decimal point` reads `1,200.5`. Without the option, the comma is taken only if more cells are numbers with it than with the point, and then the small print says so. **With no other evidence, `1.200` is 1.2** and `1,200` is 1200, so give `--decimal comma` if that's not what you mean. In a table of one column, a number with a decimal comma needs quotes, as in `"1,5"`, or it's read as two cells.

A row that lacks a number is left out. With `--fill`, it's kept if it has numbers in at least half of the judged columns, and each one that it lacks is filled with the column's median. On the poster, `*` follows its name, and the small print says what it was given. If any row was left out or filled, standard error gets a line such as `ice-chart: of 6 rows, 1 left out and 2 filled`, and the exit code is still 0.

## Judging a column by ratio
If a few giants set a column's scale, all the other rows look alike in it. `--ratio COLUMN` measures that column by the logarithms of its numbers, so that a doubling counts the same at any size. It may be repeated. The small print lists the column as "pop (by ratio)", and the Last Drop's line still quotes its cells. The option never changes which columns are judged, and is refused if it names none of them.

In such a column, only a number above zero will do. With `--fill`, a cell with no number gets the median of the numbers above zero. **A row with a zero or a negative number there is left out even with `--fill`,** which never replaces a number of yours.

## Reading the poster
- Each hexagon is one row. In a browser, hover over it for its name.
- The *gap* between two rows is the straight-line distance across the numeric columns, each counted in its own standard deviations, or by ratio in those of its logarithms. A needle is as long as its gap, on the scale of the ruler.
- Colour is the order of freezing, from white through blue to orchid.
- Angles, widths and the spaces between branches mean nothing. Gold in the ring only points at things.
- **The Inseparable Pair** are the two most alike rows, and **the Death-Defying Leap** is the longest needle. **The Last Drop to Freeze** is billed with the column that has the largest share of its squared gap from the most alike row.

## What's proved, and what's tested
These are proved:
- A candidate for the separator is only passed over if the header always follows it with a space, and then only for a mark that isn't so spaced and gives a numeric column too. A table is only refused as unclear if it has two candidates. Finding the header's marks, and whether a split gives a numeric column, are only tested, as is the whole rule on generated tables with a mix of marks.
- Each row that was parsed is either usable or left out.
- A row is left out only if it has the wrong width, lacks a number in a judged column, or has a zero or a negative number in one that's judged by ratio. If holes are being filled, numbers in half of the judged columns are enough.
- In a column that's judged by ratio, every usable row has a number above zero, whether it's the row's own or was filled. Which columns those are is only tested.
- A usable row keeps the numbers in its own cells, and how they're written. Only a cell that isn't read as a number is filled, and it's always recorded as filled.
- A column's median is never made up: it's the number in one of that column's cells. That it's the middle one, that a hole gets its own column's median, and that holes are filled just when you give `--fill`, are only tested.
- The check of a column's units fails if, and only if, two of its numbers have different ones. That it's made on each judged column is only tested.
- The ice starts at the row that was asked for. A tap is refused if, and only if, it doesn't mean exactly one row, or that row is unusable.
- The gaps are measured from the table's own usable rows, and owe nothing to the tap.
- Each usable row freezes exactly once, and each step seizes the waiting row that's closest to any frozen one.
- The same rows stay joined whichever is tapped, even if gaps tie.
- No two rows are closer than the Pair, no needle is longer than the Leap, and the Last Drop is the last in the order. Gaps that come out exactly equal go by the rows' places in the table.
- Unless it has a twin, the Last Drop is compared with the most alike of all the rows. No column has a larger share of their gap than the one that's billed.
- The colour that's chosen for a drop is never red or gold: it always has at least as much blue as red.
- No file is changed unless it has passed the check that it's safe to replace. The check itself, and that the file is the one that `--out` names, are only tested.

Apart from the choice among candidates, the proofs about the table start at the parsed cells and stop before the drawing. They don't say that the table was split into the right cells, that a cell's number and unit were read rightly, or that a gap and each column's share of it were worked out rightly. Nor do they rule out a crash, or the refusal of a sound table.

The rest is only tested:
- Reading the command line, parsing the table, numbering and naming its rows, choosing its columns and matching them to their headings, handing the sorted rows on unchanged, the reason that's given for leaving a row out or refusing a table, and which names count as alike.
- Which cells are numbers, their values and units, and the choice of decimal mark. Every short arrangement of signs, units and marks is tried, and generated tables give the same crystal and acts whether they're bare or dressed.
- That a doubling counts the same at any size, by ratio. It's tried from the smallest number to the largest, and holds to 11 digits.
- That `--ratio` doesn't change which columns are judged.
- The line on standard error.
- That empty rows above the header only move the table down.
- Which lines of the file each row takes up, and the list of those that run on. Generated files of up to 24 lines are accounted for from the poster alone.
- Measuring the gaps and the shares, that the bits by which gaps are compared sort as the gaps do, and whether and with whom a Last Drop with a twin is compared.
- All of the drawing. A referee (test/referee.stet) reads finished posters back, and works out the medians and the gaps, plain or by ratio, for itself from the table. It checks the drops and their captions, the order of freezing, each needle against the ruler, the angles between needles in a small crystal, the colours and their key, the acts and their figures, the callouts, the ribbon, the rosette, the stars on filled rows and numbers, and the small print with its medians and its count of hidden drops. It reads generated tables of up to 180 rows and 8 columns, and fixed ones of up to 10,000 rows or 200 columns. Posters of two taps are also compared, to see that they join the same rows.
- On small tables alone: that ornament never has the colour of ice and keeps off the floor, and that the Last Drop has the largest type.

That `--out` isn't the table itself, or another file that has to be kept, is checked on each run. A file that another program writes between that check and the save is still replaced. No test renders a poster. The names of the Pair and the Last Drop are checked against the widths of one real font, in Latin, Greek and Cyrillic letters, and other scripts may overrun their boards.

In a crystal of up to 20 rows, any two needles that meet at a drop or at twins, and reach beyond it, are at least 10 degrees apart. **In a larger crystal they may be closer, or one may lie along another,** so that a drop seems to hang from the wrong one. Its hover caption always names the row that seized it.

The layout tries to keep needles from crossing, but in a crowded crystal some do, and drops overlap. If any may be wholly hidden, the small print says how many.

## Limits
- **Only tabs straight after a comma are padding.** Other lining up with tabs can lose columns, as with a comma, a space and a tab, or be refused, as with a semicolon and a tab. Quotes don't help, so take the tabs out, or line the table up with spaces.
- **Any mark that's always spaced is set aside,** and not just the comma. So `name; mass,kg` over `Al; 1,5` is split at the comma. Write the header as `name; "mass,kg"`.
- **`- €` shows no decimal mark, just as `0 €` shows none.** So `1.200 €` is 1200 beside `0,00 €`, but 1.2 beside `- €`, unless you give `--decimal comma`. The way that numbers are dressed makes no difference to the crystal only where the separator and the decimal mark come out the same.
- **Tables of ones and zeros are slower.** One with 16,384 rows and 14 such columns took about 30 seconds.
- **The count of hidden drops leaves out those under gold callouts.** Another tap moves the drops and the callouts, and may uncover them.
- **`--help` and one refusal say "the header is row 1",** even if empty rows come first. Give `--row` the number that a spreadsheet shows beside the row.
