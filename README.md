# The Astounding Instant Ice Chart

Tap one row of a CSV file and the rest freeze onto it by likeness, forming a branching crystal on a circus poster. The poster is an SVG.

    stet build && cp tmp/main ice-chart

    ./ice-chart -o first.svg                 # a made-up circus company performs
    ./ice-chart --sample > company.csv       # its table
    ./ice-chart company.csv --tap "Baron von Splat" -o baron.svg
    ./ice-chart company.csv --row 200 --ignore "custard pies" > no-pies.svg

The table needs a header. Rows are numbered as in a spreadsheet, so the header is row 1. With no `--tap` or `--row`, the first usable row is tapped. `--label COLUMN` chooses the column that names the rows, `--ignore COLUMN` leaves one out, and `-` reads standard input. The exit code is 1 for a table or a tap that can't be used, and 2 for a wrong option or a file that can't be read or written.

Time grows with the square of the rows: 20,000 take about 5 seconds, and 60,000 about a minute.

## Reading the poster
- Each hexagon is one row. In a browser, hover over it for its name.
- The *gap* between two rows is the straight-line distance across the numeric columns, each counted in its own standard deviations. A needle is as long as its gap, on the scale of the ruler.
- Colour is the order of freezing, from white through blue to orchid.
- Angles, widths and the spaces between branches mean nothing. Gold in the ring only points at things.
- **The Inseparable Pair** are the two most alike rows, and **the Death-Defying Leap** is the longest needle. **The Last Drop to Freeze** is billed with the column that has the largest share of its squared gap from the most alike row.

## What's proved, and what's tested
These are proved, for whatever gaps were measured:
- Each usable row freezes exactly once, starting with the tapped one.
- Each step seizes the waiting row that's closest to any frozen one.
- The same rows stay joined whichever is tapped, even if gaps tie.
- No two rows are closer than the Pair, no needle is longer than the Leap, and the Last Drop is the last in the order.

It's also proved that each row that was parsed goes in either the usable list or the left-out list, and that the colour for a turn always has at least as much blue as red.

The rest is only tested: parsing the table and choosing its columns, finding the tapped row, measuring the gaps, naming the strange column, and all of the drawing. The tests read finished posters back, and check that each row is drawn once, each needle agrees with the ruler, ornament never has the colour of ice, the small print admits the rows left out, and the Last Drop has the largest type.

The layout tries to keep needles from crossing, but in a crowded crystal some do.
