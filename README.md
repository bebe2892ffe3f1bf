# The Astounding Instant Ice Chart

This command turns a CSV table into a circus poster that shows which of its rows are alike, and which one is the strangest. Every row is a drop of supercooled water. You tap one, and ice spreads from it by always seizing the drop that's most like any that has already frozen. The poster is an SVG file, which any browser will open.

## A first poster
Build the command, write a small table, and draw it:

```sh
stet build && cp tmp/main ice-chart

cat > animals.csv <<END
name,height,weight
Cat,25,4
Fox,40,7
Terrier,38,8
Sheep,80,70
Goat,75,60
Pony,130,300
END

./ice-chart animals.csv -o animals.svg
```

The poster shows a crystal of six hexagons, one for each animal. The ice starts at the Cat, which is the first row, and seizes the Terrier, the Fox, the Goat, the Sheep and the Pony in turn. Below the ring, three acts are billed:

- **The Inseparable Pair** are the two most alike rows, which here are the Fox and the Terrier.
- **The Death-Defying Leap** is the longest needle, which runs from the Sheep to the Pony.
- **The Last Drop to Freeze** is the Pony, "made strange by weight". Its weight is 300, against 70 for the Sheep, which is the row most like it.

## Reading the poster
- Each hexagon is one row. In a browser, hover over it to see its name, and the row that seized it.
- The *gap* between two rows is the straight-line distance across the judged columns, each counted in its own standard deviations, so that grams don't outvote metres. A needle is as long as its gap, on the scale of the ruler.
- Colour is the order of freezing, from white through blue to orchid.
- Angles, widths and the spaces between branches mean nothing. Gold in the ring only points at things.
- The Last Drop is billed with the column that has the largest share of its squared gap from the most alike row.
- The small print lists the columns that were judged, and any rows that were left out.

## Running it
```sh
./ice-chart animals.csv --tap Pony -o pony.svg            # start the ice at another row
./ice-chart animals.csv --ratio weight -o ratio.svg       # let every doubling count the same
./ice-chart - --row 3 --ignore height < animals.csv > fox.svg
./ice-chart -o first.svg                                  # a made-up circus company performs
./ice-chart --sample > company.csv                        # print that company's table
```

The table is the file that you name, or standard input if you write `-`. With neither, the made-up company performs.

| Option | What it does |
|-|-|
| `-o FILE`, `--out FILE` | Saves the poster, which is otherwise printed. |
| `--tap NAME`, `--row N` | Chooses the row to tap, which is otherwise the first usable one. Another tap changes the pose and the colours, but the same rows stay joined. |
| `--label COLUMN` | Chooses the column that names the rows, which is then not judged. |
| `--ignore COLUMN` | Leaves a column out. It may be repeated. |
| `--ratio COLUMN` | Judges a column by ratio. It may be repeated. |
| `--fill` | Keeps rows that lack a few numbers. |
| `--decimal point`, `--decimal comma` | Says which decimal mark the table has. |

The exit code is 1 for a table or a tap that can't be used, and 2 for a wrong option or a file that can't be read or written.

`--out` only replaces a file that's empty, begins with `<svg`, or already holds exactly what would be written. It leaves any other untouched, and exits with 2.

## How your table is read
The table has to be UTF-8 text with a header. Empty rows above the header, such as `,,`, are skipped, but a title isn't. Rows are numbered as in a spreadsheet, so the header is row 1 unless empty ones come first.

A column is numeric if at least half of the rows have a number in it. Every numeric column is judged, even an ID, unless `--label` or `--ignore` takes it out.

A quoted cell may run over several lines, so two ditto marks (`"`) in a column make one row of all the lines from the first to the second. The table can't say whether that's a slip or a long note, so the small print lists every row that takes up more than one line.

### Which mark separates the cells
A comma, a semicolon, a tab or a bar is a candidate if the header has it outside quotes, and splitting at it gives a numeric column, with either decimal mark. A lone candidate is the separator. If there are several, each that the header always follows with a space is set aside, so `name;mass, kg` over `Al;1,5` splits at the semicolon. With no candidate, only a table of one column is read.

A table can't always settle this. `team,W|L,points` over `Ash,10|2,30` gives numbers at the commas and at the bar. Unless exactly one of several candidates is left, the table is refused with `can't tell which mark separates the cells`. **Put quotes round the headings,** as in `team,"W|L",points`. If a second mark stands between the headings, take it out.

### Numbers as a spreadsheet saves them
Numbers may be *dressed*. Their digits may be grouped in threes, as in `1,200.5`, `1 200`, `1'200` or `1’200`. A number may have one of `$`, `€`, `£` or `¥` before or after it, or `%` after it, which doesn't change its value. `-$5`, `−5` and `(5)` are all minus five. A currency sign with just a dash, as in `$-` or `− €`, is zero, but a dash alone isn't a number. A table is refused if a judged column mixes two units.

One decimal mark holds for the whole table. `--decimal comma` reads `1.200,5`, and `--decimal point` reads `1,200.5`. Without the option, the comma is taken only if more cells are numbers with it than with the point. The small print says when commas are read that way. **With no other evidence, `1.200` is 1.2** and `1,200` is 1200, so give `--decimal comma` if that's not what you mean. In a table of one column, a number with a decimal comma needs quotes, as in `"1,5"`, or it's read as two cells, even with that option.

### Rows that lack a number
A row is left out if it has the wrong number of cells, or lacks a number in a judged column. With `--fill`, numbers in at least half of the judged columns are enough, and each one that the row lacks is filled with the column's median. On the poster, `*` follows that row's name, and the small print says what it was given.

If any row was left out or filled, standard error gets a line such as `ice-chart: of 6 rows, 1 left out and 2 filled`, and the exit code is still 0.

### Judging a column by ratio
If a few giants set a column's scale, all the other rows look alike in it. `--ratio COLUMN` measures that column by the logarithms of its numbers, in their own standard deviations, so that a doubling counts the same at any size. The small print lists the column as "weight (by ratio)", and the Last Drop's line still quotes its cells. The option never changes which columns are judged, and is refused if it names none of them.

In such a column, only a number above zero will do. With `--fill`, a cell with no number gets the median of the numbers above zero. **A row with a zero or a negative number there is left out even with `--fill`,** which never replaces a number of yours.

## Limits
These limits are in reading a table:
- **Only tabs straight after a comma are padding.** Other lining up with tabs can lose columns, as with a comma, a space and a tab, or be refused, as with a semicolon and a tab. Quotes don't help, so take the tabs out, or line the table up with spaces.
- **Any mark that's always spaced is set aside,** and not just the comma. So `name; mass,kg` over `Al; 1,5` is split at the comma. Write that header as `name; "mass,kg"`.
- **`- €` shows no decimal mark, just as `0 €` shows none.** So `1.200 €` is 1200 beside `0,00 €`, but 1.2 beside `- €`, unless you give `--decimal comma`. The same numbers give the same crystal however they're dressed, but only where the separator and the decimal mark come out the same.
- **`--help` and one refusal say "the header is row 1",** even if empty rows come first. Give `--row` the number that a spreadsheet shows beside the row.

These are in drawing it:
- **Time grows with the square of the rows.** 20,000 take 5 to 10 seconds, and 60,000 a minute or more.
- **Tables of ones and zeros are slower.** One with 16,384 rows and 14 such columns took about 30 seconds. If that's too long, draw fewer rows.
- **In a crystal of more than 20 rows, one needle may lie along another,** so that a drop seems to hang from the wrong one. Its hover caption always names the row that seized it. In a crystal of up to 20, any two needles that meet at a drop or at twins, and reach beyond it, are at least 10 degrees apart.
- **In a crowded crystal, some needles cross and drops overlap.** If any drops may be wholly hidden under others, the small print says how many.
- **That count leaves out the drops under gold callouts.** Another tap gives another pose, which may uncover them.
- **Names in scripts other than Latin, Greek and Cyrillic may overrun their boards.**

When it saves, the program checks the file and then writes it. A file that another program writes in between is still replaced.

## What's proved, and what's only tested
A rule that's *proved* holds for every input, which the compiler has checked. One that's *tested* held for the inputs that were tried. `stet prove --thorough` runs the proofs, and `stet test --thorough --scripts` runs the tests.

In short, the middle of the job is proved: which rows are used, how the ice spreads and who is billed. Reading the cells, working out the gaps and all of the drawing are only tested. No proof rules out a crash, or the refusal of a sound table.

### Splitting the file
**It's proved** that a candidate for the separator is only passed over if the header always follows it with a space, and then only for a mark that isn't so spaced and gives a numeric column too. A table is only refused as unclear if it has two candidates.

**It's only tested** that the header and its marks are found, that a split is rightly said to give a numeric column, and that the cells, the row numbers and the lines come out right. The whole rule for the separator is tried on generated tables with a mix of marks, and empty rows above them are seen only to move them down. Every line of a generated file of up to 24 lines is accounted for from the poster alone.

### Reading numbers and choosing columns
**It's proved** that the check of a column's units fails if, and only if, two of its numbers have different ones.

**It's only tested** that this check is made on each judged column. So are which cells are numbers, their values and units, the decimal mark, which columns are judged and which of them by ratio, and the names of the rows and columns. Every short arrangement of signs, units and marks is tried, and generated tables give the same crystal and acts whether they're bare or dressed.

### Sorting out the rows
**These are proved,** given the cells and the choice of columns:
- Each row is either usable or left out.
- A row is left out only if it has the wrong width, lacks a number in a judged column, or has a zero or a negative number in one that's judged by ratio. If holes are being filled, numbers in half of the judged columns are enough.
- A usable row keeps the numbers in its own cells, and how they're written. Only a cell that isn't read as a number is filled, and it's always recorded as filled.
- A column's median is never made up. It's the number in one of that column's cells.
- In a column that's judged by ratio, every usable row has a number above zero, whether it's the row's own or was filled.

**It's only tested** that the median is the middle number, that a hole gets its own column's median, that holes are filled just when you give `--fill`, and that the sorted rows are handed on unchanged. So are the reasons that are given for leaving a row out or refusing a table.

### Freezing, and the acts
**These are proved,** given the gaps:
- The ice starts at the row that was asked for. A tap is refused if, and only if, it doesn't mean exactly one row, or that row is unusable.
- The gaps are measured from the table's own usable rows, and owe nothing to the tap. A gap is the same from either end.
- Each usable row freezes exactly once, and each step seizes the waiting row that's closest to any frozen one.
- The same rows stay joined whichever is tapped, even if gaps tie.
- No two rows are closer than the Pair, no needle is longer than the Leap, and the Last Drop is the last in the order. Gaps that come out exactly equal go by the rows' places in the table.
- Unless it has a twin, the Last Drop is compared with the most alike of all the rows. No column has a larger share of their gap than the one that's billed.

**It's only tested** that each gap and each column's share of it are worked out rightly, and that the bits by which gaps are compared sort as the gaps do. By ratio, a doubling is tried from the smallest number to the largest, and counts the same to 11 digits. Which names count as alike is only tested too, and so is the comparison for a Last Drop that has a twin.

### Drawing
**It's proved** that the colour that's chosen for a drop is never red or gold, since it always has at least as much blue as red.

**All the rest is only tested.** A referee (test/referee.stet) reads finished posters back, and works out the medians and the gaps for itself from the table. It reads generated tables of up to 180 rows and 8 columns, and fixed ones of up to 10,000 rows or 200 columns. It checks these things:
- The drops, their captions, their colours and the key follow the order of freezing.
- Each needle agrees with the ruler, and needles that meet in a small crystal are apart.
- The acts, their figures, the callouts, the ribbon and the rosette are true.
- Filled rows and numbers have their stars, and the small print has the right rows, medians and count of hidden drops.

Posters of two taps are also compared, to see that they join the same rows. Only on small tables is it tested that ornament never has the colour of ice and keeps off the floor, and that the Last Drop has the largest type. The names of the Pair and the Last Drop are checked against the widths of one real font. No test renders a poster.

### The command, and saving
**It's proved** that no file is changed unless it has passed the check that it's safe to replace. That check is made on every run.

**It's only tested** that the check is right, that the file is the one that `--out` names, and that `--out` is refused if it's the table itself. So are reading the command line, and the line on standard error.
