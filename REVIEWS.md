# Reviews

## 2027-01-06, at 3cc0c02
Three bugs, all in which separator a table is split at. No option names the separator, so the user has to edit the file. Each input is for `printf '…' | ice-chart -`.

### Bugs, worst first
1. **Two cells of a comma table become one made-up number, and dress changes the answer.**
   - Input: `name,home;away,pay\nAnn,1;2,30\nBob,1;9,31\nCat,1;3,90\n`
   - Right: pay is judged, the Pair is Ann and Bob, and Cat is last. Every line has three cells between commas. It's also the program's own answer if the pay is written `$30`, `$31` and `$90`, and rule 9 of NOTES.md says that dress doesn't matter.
   - Seen: exit code 0, and nothing on standard error. The Pair is "Ann,1" and "Cat,1", and "Bob,1" is last: "Its away,pay is 9,31, against 3,90". With `--decimal point` it's refused: "no column has numbers in at least half of its rows".
   - A bar does it too. `team,W|L,points\nAsh,10|2,30\nElm,9|3,27\nOak,2|10,6\n` gives "Its L,points is 10,6, against 3,27", but is read rightly with `30.0`, `27.0` and `6.0`.
2. **A comma table that's lined up with tabs loses numeric columns.**
   - Input: `name,\tage,\theight\nAnn,\t30,\t1.65\nBob,\t31,\t1.70\nCat,\t90,\t1.66\nDan,\t32,\t1.76\n`
   - Right: the Pair is Ann and Bob, and Cat is last, made strange by age. NOTES.md says that each cell is trimmed, and that's the answer with spaces in place of the tabs.
   - Seen: exit code 0, and nothing on standard error. Only height is judged ("Not judged: name,, age,."). The Pair is "Ann," and "Cat,", who are 30 and 90, and "Dan," is last. `--decimal point` doesn't help.
3. **A bar table with commas in a heading and in its names is refused, for a reason that's false.**
   - Input: `Title, year|score\nAlien, 1979|85\nJaws, 1975|81\nCats, 2019|28\n`
   - Right: three drops judged by score, with "Cats, 2019" last, as with semicolons or tabs in place of the bars. NOTES.md allows bars, and only they give a numeric column here.
   - Seen: exit code 1, "no column has numbers in at least half of its rows".

### For the owner to decide
These follow README.md or NOTES.md, but each was tried and could hurt a user.
- **Text that looks like numbers can choose the decimal mark.** In `host,ip,load\nweb,192.168.100.101,0.5\ndb,192.168.100.102,7.5\nmail,192.168.100.200,1\n`, the addresses are judged and load isn't. In a German table, ranks written `1.` and `2.` choose the point, so `3.644.826` is left out and `327.258` people are about 327. And `1.200` beside `900` is 1.2. The poster never says that the point was a guess.
- **An unquoted `1,200` is read as 1 if the row's last cell is empty.** `name,pay,note\nAnn,1,200,\nBob,900,\nCat,950,new\n` gives Ann a pay of 1, with no warning, since extra empty cells are allowed.
- **`--fill` replaces cells that a user would call numbers.** A spreadsheet's accounting zero, `$-`, became `$900`, and `6 CHF` became `$5`. Both were starred.
- **A column of rounding noise gets a full vote.** With totals of 1, 1, 0.9999999999999999 and 1, the third row is last, "made strange by total". A numeric ID gets one too.
- **If the outlier comes first, an ordinary row is billed as strange,** since the first is tapped by default. Of 900, 1 and 2, the poster says "Its x is 1, against 2".
- **One giant can hide the rest.** With 1 to 199 and 999999, 199 drops are one nest whose rings are under a tenth of a pixel wide, and none is counted as hidden. In another table, 19,998 of 20,000 were hidden, which was admitted.
- **A table with no header loses its first row,** and ditto marks swallow the rows between them. Both posters say "No row was left out", though the second lists the lines that ran on.
- **`--out` replaces any file that begins with `<svg`,** such as a logo drawn by hand.
- **`cat t.csv | ice-chart`, without the `-`,** draws the made-up company and exits with 0.
- **A name that ends in `*` looks filled.** `Ann*` and a filled `Ann` were billed as "Ann* & Ann*".

### What else was tried
- 3,000 random tables with dress, holes, ties, `--ratio`, `--fill` and a random tap, against a model written apart from the program. The usable rows, stars, order, needles against the ruler and acts all agreed.
- About 5,000 tables with punctuation in their headings and names, each with one of the four separators, against the same table fully quoted. Eleven differed, all with bars: eight like bug 3, and three that can fairly be read either way.
- 20,000 small tables damaged with quotes, line ends, control characters and huge exponents. None caused a panic or bad XML.
- Byte-order marks, a table twice over, one cut short, a poster as input, and `--out` through links, odd paths and an open descriptor. The table was never harmed.
- 20,000 rows in six shapes, 200,000 rows that were nearly all left out, 50,000 columns, and a cell of 5 MB. The slowest took 7 seconds.
- Two posters were rendered and looked at. Whether other scripts overrun their boards couldn't be seen, for want of their fonts. A write between `--out`'s check and its save wasn't tried.

## 2027-01-06, at db9f948
A second review, mostly of the drawing, which the first looked at least. It found three more bugs. In each the acts and the hover captions are right, but the picture isn't. The code hasn't changed, so the three bugs above are still open.

### Bugs, worst first
1. **A needle is laid back along another, so the crystal shows a join that isn't there.**
   - Input: `name,x,y\nAnn,7,6\nBob,6,9\nCat,6,6\nDan,9,4\nEve,5,4\nFay,2,3\nGus,5,3\nHal,9,3\nIvy,5,3\n`
   - Right: Bob is seen to hang from Cat by the Leap, a gap of 1.54. SPEC.md says that lengths are honest, and that the same rows stay joined for any tap. README.md only excuses needles that cross in a crowded crystal, and this ring is nearly empty.
   - Seen, in Chromium: Cat, Ann and Bob are at x = 656, 868 and 1326, all at y = 1308. The Leap covers nearly all of the needle from Ann to Cat, and runs on through Ann. So Bob seems to hang from Ann, by 1.05 on the ruler, though their gap is 1.61. The stretch that's marked THE LEAP is shorter than three other needles. Nothing warns of it, and no other tap of this table does it.
   - It's rare: 15 of 60,000 random tables of 4 to 12 rows had one needle exactly along another.
2. **Gold callouts bury drops, and the small print doesn't count them.**
   - Input: `python3 -c "import random; r = random.Random(11); print('a,b,c,d,e,f'); [print(*r.choices('12345', k=6), sep=',') for _ in range(16000)]" | ice-chart -`
   - Right: each drop shows, or is counted. README.md says, "If any may be wholly hidden, the small print says how many."
   - Seen: rows 3052, 9087, 10521, 11396, 12984 and 14750 lie wholly under the dashes of the callouts' lines, and the small print has no sentence on hidden drops. Row 12984, at (781.24, 1350.03), was magnified with and without the callouts. The rest were worked out from the SVG.
   - It happened for 18 of the seeds from 0 to 23, to at most six drops each. Hoops and labels weren't counted.
3. **Near twins aren't nested, so one of the Pair is missing from a crystal of four.**
   - Input: `name,x\nAnn,0\nBob,29\nCat,30\nDan,10000\n`
   - Right: four drops show, as they do with `--tap Bob`. NOTES.md and the poster both say that twins and near twins are nested, and Bob and Cat are the Pair.
   - Seen, in Chromium: three drops. Bob is nested in Ann, who is 29 away. Cat, who is 1 away, is the same size as Bob and covers him. The small print does admit that "1 drop may be hidden", so this is the mildest.

### For the owner to decide
- **Tables of ones and zeros are slower than README.md says,** which is about 5 seconds for 20,000 rows. All 16,384 rows of 14 such columns took 26 seconds. With four runs at once, 20,000 rows that were mostly zeros took 23 seconds with 30 columns, and 54 with 100.
- **An empty row above the header, saved as `,,`, becomes the header.** In `,,\nname,2023,2024\na,1,2\nb,2,3\nc,5,1\n`, the years are a drop, which is tapped and sets the scale, and "No row was left out". Excel's `sep=;` line becomes the header too.
- **`22%` and `0.22` in one column are far apart.** Of `22%`, `0.22` and `30%`, the poster bills "Its share is 0.22, against 22%" as strange.
- **A spreadsheet's Total row is a drop like any other,** and was billed as the Last Drop.
- **Capitals can mislead.** A heading `dose (µg)` is billed as "DOSE (ΜG)", which reads as milligrams, though the line below has it right. And `--tap IŞIK` doesn't find the Turkish name `Işık`.

### What else was tried
- 6,000 tables of 3 to 70 rows, with ties, clusters, giants and numbers down to 5e-324, each with two taps. None gave a panic, a NaN or a drop off the floor. The captions always joined the same rows, and the pose or the colours changed in every crystal that had a needle.
- Ten tables of 3,000 to 20,000 rows that are hard to lay out, such as grids, hubs and ratings from 1 to 5. All finished, the slowest in 31 seconds.
- Stray quotes, empty cells beside quoted ones between tabs, CR CR LF, UTF-16, no-break and thin spaces in numbers, characters that XML forbids, and odd names and numbers for `--tap`, `--row` and `--ratio`.
- Standard input that was partly read already, `<(…)`, a full disk, and `--out` onto a file of two bytes and onto a private poster, which stayed private.
- Not tried: any viewer but Chromium, and names that are written from right to left.
