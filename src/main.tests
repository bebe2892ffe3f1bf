// These tests run the real main on a simulated machine.
import server/scenarios { CommandResult, read_file, read_file_bytes, run_command, write_file }
import /test/audience { Card, Element, Finale, elements, finale, small_print, words }
import ./stagehands { poster_for }

const pets = "name,age,mass\nAnn,1,2\nBo,2,2\nCy,9,\nDee,3,30\n"

fn with_tool(scene: fn()) {
  scenarios.run(main, autostart: false, files: [("pets.csv", pets)], scene)
}

fn refusal(exit_code: u8, message: Str) -> CommandResult {
  CommandResult { exit_code, stderr: "ice-chart: {message}\n" }
}

fn tally(rows: Int, left_out: Int, filled: Int = 0) -> Text {
  "ice-chart: of {rows} rows, {left_out} left out and {filled} filled\n"
}

// Cy has no mass.
const pets_tally = tally(4, 1)

test "a table is read from a file or from standard input" with scenarios {
  with_tool(() => {
    expect run_command("pets.csv") == CommandResult { stdout: poster_for(pets), stderr: pets_tally }
    expect run_command("-", input: pets) == run_command("pets.csv")
  })
}

// Returns the captions of the drops on the poster that a command printed.
fn captions(printed: CommandResult, stderr: Str = "") -> List<Text> {
  expect printed.exit_code == 0 and printed.stderr == stderr
  audience.drops(elements(printed.stdout)).map(drop => drop.caption)
}

test "the animals in README.md perform as it says" with scenarios {
  with_tool(() => {
    write_file(
      "animals.csv",
      "name,height,weight\nCat,25,4\nFox,40,7\nTerrier,38,8\nSheep,80,70\nGoat,75,60\nPony,130,300\n",
    )
    expect run_command("animals.csv -o animals.svg") == CommandResult {}
    page = saved("animals.svg")
    expect audience.drops(page).map(drop => drop.caption.cut(' ').0).join(" ")
      == "Cat Terrier Fox Goat Sheep Pony"
    expect audience.pair(page) is Card { first: "Fox", second: "& Terrier", .. }
    expect audience.leap(page) is Card { first: "from Sheep", second: "to Pony", .. }
    last = finale(page)
    expect last.name == "PONY" and last.headline == "MADE STRANGE BY WEIGHT"
    expect last.evidence.starts_with(
      "Its weight is 300, against 70 for the most alike of all, Sheep"
    )
  })
}

test "--row taps by the spreadsheet's number, past a row that was left out" with scenarios {
  with_tool(() => {
    expect captions(run_command("pets.csv --row 5"), pets_tally) == [
      "Dee (row 5): tapped",
      "Bo (row 3): drop 2, seized by Dee (row 5)",
      "Ann (row 2): drop 3, seized by Bo (row 3)",
    ]
  })
}

test "--ignore takes a column out of the judging, and so can bring a row back" with scenarios {
  with_tool(() => {
    expect captions(run_command("pets.csv --ignore MASS --tap Cy")) == [
      "Cy (row 4): tapped",
      "Dee (row 5): drop 2, seized by Cy (row 4)",
      "Bo (row 3): drop 3, seized by Dee (row 5)",
      "Ann (row 2): drop 4, seized by Bo (row 3)",
    ]

    nameless = run_command("pets.csv --ignore name --ignore age")
    expect captions(nameless, pets_tally)[0] == "Row 2 (row 2): tapped"
    expect words(elements(nameless.stdout), "small-print")
      .any(line => line.ends_with("across mass. Not judged: name, age."))
    expect run_command("pets.csv --ignore legs") == refusal(1, "no column is called \"legs\"")
  })
}

test "--label names the rows by a column, which is then not judged" with scenarios {
  with_tool(() => {
    expect captions(run_command("pets.csv --label age --tap 3"), pets_tally) == [
      "3 (row 5): tapped",
      "1 (row 2): drop 2, seized by 3 (row 5)",
      "2 (row 3): drop 3, seized by 1 (row 2)",
    ]
  })
}

test "a table that can't be read or used is refused" with scenarios {
  with_tool(() => {
    expect run_command("x") == refusal(2, "\"x\": no such file or folder")
    expect run_command("pets.csv --label pet") == refusal(1, "no column is called \"pet\"")
    expect run_command("-", input: "x\n\"1\n") == refusal(1, "line 2: a quote isn't closed")
  })
}

test "a table that's full of numbers isn't refused for having none" with scenarios {
  with_tool(() => {
    expect run_command("-", input: "x,y\nAl,1,5\nBo,2,6\n")
      == refusal(1, "no numeric column was found, and 2 rows don't have the header's 2 cells")
    expect run_command("pets.csv --label age --ignore mass")
      == refusal(1, "--label and --ignore leave no numeric column")
  })
}

// Returns the page of a poster that was saved.
fn saved(file: Str) -> List<Element> { elements(read_file(file) else "") }

test "shops perform with their dollars, thousands and percentages" with scenarios {
  with_tool(() => {
    write_file(
      "shops.csv",
      """
        Store,Revenue,Visitors,Margin
        Ash,$900.00,800,22%
        Birch,"$1,100.00","1,050",21.5 %
        Cedar,"1,000",1 000,23%
        Dale,($250.00),700,−4%
        Elm,"$12,500.00",1'200,20%
        """,
    )
    expect run_command("shops.csv --tap Birch -o shops.svg") == CommandResult {}
    expect audience.drops(saved("shops.svg")).size == 5
    last = finale(saved("shops.svg"))
    expect last.name == "DALE" and last.evidence.starts_with("Its Margin is −4%, against 22% for")
  })
}

test "numbers that are badly dressed are left out" with scenarios {
  with_tool(() => {
    odd = "name,x\na,1.5\nb,\"12,34,567\"\nc,$-5\nd,5 kg\ne,-$7\nf,$5%\ng,$(9)\nh,(-5)\n"
      + "i,\"1,200\"\nj,\"0,125\"\nk,2.5\n"
    expect run_command("- -o odd.svg", input: odd) == CommandResult { stderr: tally(11, 5) }
    expect small_print(saved("odd.svg"))
      .ends_with("for x: b (row 3), d (row 5), f (row 7), h (row 9), j (row 11).")
  })
}

test "a curly apostrophe groups digits, as a straight one does" with scenarios {
  with_tool(() => {
    swiss = "name;x\na;1’200\nb;2’500\nc;700\nd;800\ne;12’34\n"
    expect run_command("- -o swiss.svg", input: swiss) == CommandResult { stderr: tally(5, 1) }
    expect audience.drops(saved("swiss.svg")).size == 4
    last = finale(saved("swiss.svg"))
    expect last.name == "B" and last.evidence.starts_with("Its x is 2’500, against 1’200 for")
  })
}

test "an accounting zero is judged and quoted, and --fill doesn't replace it" with scenarios {
  with_tool(() => {
    write_file(
      "ledger.csv",
      "Shop,Sales,Refunds\nAsh,$900.00, $-   \nBirch,\"$1,000.00\",$ -\n"
        + "Cedar,\"$1,100.00\",$800.00\nDale,\"$1,250.00\",$-\nElm,\"$1,450.00\",$20.00\n"
        + "Fir,$700.00,-\n",
    )
    expect run_command("ledger.csv -o ledger.svg") == CommandResult { stderr: tally(6, 1) }
    last = finale(saved("ledger.svg"))
    expect last.name == "CEDAR"
      and last.evidence.starts_with("Its Refunds is $800.00, against $ - for")
    expect small_print(saved("ledger.svg")).ends_with("With no number for Refunds: Fir (row 7).")

    expect run_command("ledger.csv --ratio Refunds --fill -o ratio.svg")
      == CommandResult { stderr: tally(6, 3, 1) }
    drops = audience.drops(saved("ratio.svg"))
    expect drops.map(drop => "{drop.caption.cut(' ').0}").sorted() == ["Cedar", "Elm", "Fir*"]
  })
}

test "decimal commas are found and owned up to, unless --decimal says otherwise" with scenarios {
  with_tool(() => {
    write_file(
      "eu.csv",
      """
        Name;Größe;Gewicht;Lohn
        Anna;1,68;61,5;2.400 €
        Ben;1,82;80;2.650,50 €
        Cem;1,75;72,3;2.500 €
        Dora;1,60;55;9.800 €
        """,
    )
    expect run_command("eu.csv --tap Anna -o eu.svg") == CommandResult {}
    expect audience.drops(saved("eu.svg")).size == 4
    expect words(saved("eu.svg"), "small-print").has("Commas are read as decimal marks.")
    last = finale(saved("eu.svg"))
    expect last.name == "DORA"
      and last.evidence.starts_with("Its Lohn is 9.800 €, against 2.400 € for")
    expect run_command("eu.csv --decimal comma").stdout == read_file("eu.svg")

    expect run_command("eu.csv --decimal point -o point.svg")
      == CommandResult { stderr: tally(4, 3) }
    expect audience.drops(saved("point.svg")).size == 1
      and audience.soloist(saved("point.svg")) == "DORA"
    expect small_print(saved("point.svg")).contains("Not judged: Name, Größe. THE MANAGEMENT")

    for word in ["dot", "Comma", "c", ","] {
      expect run_command("eu.csv --decimal {word}")
        is CommandResult { exit_code: 2, stdout: "", .. }
    }
  })
}

test "an ignored column doesn't turn 1.200 into over a thousand" with scenarios {
  with_tool(() => {
    dots = "name;x;code\nAnn;1.200;1,5\nBob;900;2,5\nCat;850;3,5\n"
    expect run_command("- --ignore code --tap Bob -o dots.svg", input: dots) == CommandResult {}
    last = finale(saved("dots.svg"))
    expect last.name == "ANN" and last.evidence.starts_with("Its x is 1.200, against 850 for")
  })
}

test "a table that two marks could split is refused, until its headings are quoted" with scenarios {
  with_tool(() => {
    unclear =
      refusal(1, "can't tell which mark separates the cells (put quotes round the headings)")
    wages = "\nAnn,1;2,30\nBob,1;9,31\nCat,1;3,90\n"
    expect run_command("-", input: "name,home;away,pay{wages}") == unclear
    expect run_command("- -o pay.svg", input: "\"name\",\"home;away\",\"pay\"{wages}")
      == CommandResult {}
    expect finale(saved("pay.svg")) is Finale { name: "CAT", headline: "MADE STRANGE BY PAY", .. }

    teams = "\nAsh,10|2,30\nElm,9|3,27\nOak,2|10,6\n"
    expect run_command("-", input: "team,W|L,points{teams}") == unclear
    expect run_command("- --tap Ash -o teams.svg", input: "team,\"W|L\",points{teams}")
      == CommandResult {}
    expect finale(saved("teams.svg"))
      is Finale { name: "OAK", headline: "MADE STRANGE BY POINTS", .. }
  })
}

test "a comma table that's lined up with tabs keeps all its columns" with scenarios {
  with_tool(() => {
    lined =
      "name,age,height\nAnn,30,1.65\nBob,31,1.70\nCat,90,1.66\nDan,32,1.76\n".replace(",", ",\t")
    expect run_command("- --tap Ann -o lined.svg", input: lined) == CommandResult {}
    expect finale(saved("lined.svg")) is Finale { name: "CAT", headline: "MADE STRANGE BY AGE", .. }
  })
}

test "commas in a heading and in the names don't hide a table's bars" with scenarios {
  with_tool(() => {
    films = "Title, year|score\nAlien, 1979|85\nJaws, 1975|81\nCats, 2019|28\n"
    expect run_command("- --tap 'Alien, 1979' -o films.svg", input: films) == CommandResult {}
    expect finale(saved("films.svg")).name == "CATS, 2019"
  })
}

test "an empty row is skipped above the header, and admitted below it" with scenarios {
  with_tool(() => {
    years = ",,\nname,2023,2024\nAnn,1,2\nBob,2,3\n,,\nCat,9,2\n"
    expect run_command("- --label name --row 3 -o years.svg", input: years)
      == CommandResult { stderr: tally(4, 1) }
    last = finale(saved("years.svg"))
    expect last.opening.ends_with("FROM ROW 6")
    expect last.name == "CAT" and last.headline == "MADE STRANGE BY 2023"
    expect small_print(saved("years.svg")).ends_with("With no number for 2023: Row 5 (row 5).")
  })
}

test "the Leap doesn't double back along the needle before it" with scenarios {
  with_tool(() => {
    nine =
      "name,x,y\nAnn,7,6\nBob,6,9\nCat,6,6\nDan,9,4\nEve,5,4\nFay,2,3\nGus,5,3\nHal,9,3\nIvy,5,3\n"
    expect run_command("- -o nine.svg", input: nine) == CommandResult {}
    expect audience.leap(saved("nine.svg")) is Card { first: "from Cat", second: "to Bob", .. }
    drops = audience.drops(saved("nine.svg")).sorted_by(drop => drop.row)
    (ann, bob, cat) = (drops[0].center, drops[1].center, drops[2].center)
    expect audience.degrees_between(ann - cat, bob - cat) >= 10
  })
}

test "--fill brings back the rows that have half of their numbers, and says so" with scenarios {
  with_tool(() => {
    write_file("holes.csv", "name,x,y\nAnn,10,1\nBob,,2\nCat,20,3\nDan,NA,?\nEve,90,\nFay,22,5\n")
    expect run_command("holes.csv --fill --tap Bob -o holes.svg")
      == CommandResult { stderr: "ice-chart: of 6 rows, 1 left out and 2 filled\n" }
    expect audience.drops(saved("holes.svg")).size == 5
    expect small_print(saved("holes.svg")).ends_with(
      "With no number for x: Dan (row 5). "
        + "* Filled with the column's median. x is 20 for Bob* (row 3). y is 2 for Eve* (row 6)."
    )
    last = finale(saved("holes.svg"))
    expect last.name == "EVE*"
    expect last.evidence.starts_with(
      "Its x is 90, against 20* for the most alike of all, Bob* (row 3)."
    )

    expect run_command("holes.csv --fill --tap Dan")
      == refusal(1, "row 5 can't be tapped, since it has no number for x")
    expect run_command("holes.csv").stderr == tally(6, 3)
    expect captions(run_command("pets.csv --fill --tap cy"), tally(4, 0, 1))[0]
      == "Cy* (row 4): tapped"
  })
}

const lands = "name,pop\nAlba,\"1,000\"\nBria,\"2,000\"\nCora,\"5,000\"\nDune,10\nElba,\"9,000\"\n"

test "--ratio changes the acts, and the Last Drop's line still quotes the cells" with scenarios {
  with_tool(() => {
    write_file("lands.csv", lands)
    expect run_command("lands.csv --ratio pop -o ratio.svg") == CommandResult {}
    expect audience.pair(saved("ratio.svg")) is Card { first: "Cora", second: "& Elba", .. }
    last = finale(saved("ratio.svg"))
    expect last.name == "DUNE" and last.evidence.starts_with("Its pop is 10, against 1,000 for")
    expect small_print(saved("ratio.svg")).contains("across pop (by ratio). Not judged: name.")

    expect run_command("lands.csv -o plain.svg") == CommandResult {}
    expect audience.pair(saved("plain.svg")) is Card { first: "Alba", second: "& Dune", .. }
    expect finale(saved("plain.svg")).name == "ELBA"
    expect small_print(saved("plain.svg")).contains("across pop. Not judged: name.")
  })
}

test "--ratio may be repeated, and its holes may be filled" with scenarios {
  with_tool(() => {
    shops = """
      Shop,Sales,Staff,Growth
      Ash,"$40,000",8,1%
      Birch,"$90,000",,-1%
      Kiosk,$300,6,1%
      Dale,"$150,000",20,0%
      Elm,"$600,000",45,0%
      """
    expect run_command("- --ratio sales --ratio Staff --fill -o shops.svg", input: shops)
      == CommandResult { stderr: tally(5, 0, 1) }
    expect audience.drops(saved("shops.svg")).size == 5
    expect small_print(saved("shops.svg"))
      .contains("across Sales (by ratio), Staff (by ratio), Growth.")
    expect finale(saved("shops.svg"))
      is Finale { name: "KIOSK", headline: "MADE STRANGE BY SALES", .. }
  })
}

test "--ratio leaves out rows with no number above zero, and --fill replaces no zero"
    with scenarios {
  with_tool(() => {
    write_file("holes.csv", "name,x,y\na,1,0\nb,0,2\nc,10,-1\nd,(5),4\ne,1000,1\nf,,3\n")
    expect run_command("holes.csv --ratio x -o holes.svg") == CommandResult { stderr: tally(6, 3) }
    expect small_print(saved("holes.svg"))
      .ends_with("With no number above zero for x: b (row 3), d (row 5), f (row 7).")
    expect run_command("holes.csv --ratio x --tap b")
      == refusal(1, "row 3 can't be tapped, since it has no number above zero for x")

    expect run_command("holes.csv --ratio x --fill -o filled.svg")
      == CommandResult { stderr: tally(6, 2, 1) }
    expect small_print(saved("filled.svg")).ends_with(
      "With no number above zero for x: b (row 3), d (row 5). "
        + "* Filled with the column's median. x is 10 for f* (row 7)."
    )
  })
}

test "--ratio is refused without a judged column, or a number above zero in it" with scenarios {
  with_tool(() => {
    expect run_command("- --ratio name", input: lands)
      == refusal(1, "--ratio needs a judged column, and name isn't one")
    expect run_command("- --ratio area", input: lands) == refusal(1, "no column is called \"area\"")
    expect run_command("- --ratio x", input: "x\n0\n-1\n") == refusal(
      1,
      "no row has a number in every numeric column (try --ignore), "
        + "and --ratio only counts numbers above zero",
    )
  })
}

test "a tap's exact name wins, and counts the rows that were left out" with scenarios {
  with_tool(() => {
    expect run_command("- --tap Al", input: "name,x\nAl,1\nBo,2\nAl,\nal,9\n")
      == refusal(1, "2 rows are called \"Al\": choose one with --row, such as 2, 4")
  })
}

test "--ratio and --fill find their column among others that aren't judged" with scenarios {
  with_tool(() => {
    runs = "id,name,T,t\n1,Ann,20,1\n2,Bob,0,10\n3,Cat,21,\n4,Dan,22,0\n5,Eve,-5,1000\n"
    expect run_command("- --ignore ID --ratio t --fill -o runs.svg", input: runs)
      == CommandResult { stderr: tally(5, 1, 1) }
    expect small_print(saved("runs.svg")).contains("across T, t (by ratio).")
    expect small_print(saved("runs.svg")).ends_with(
      "With no number above zero for t: Dan (row 5). "
        + "* Filled with the column's median. t is 10 for Cat* (row 4)."
    )
  })
}

test "a filled row that runs on has its star in both lists" with scenarios {
  with_tool(() => {
    expect run_command("- --fill -o star.svg", input: "n,x,y\n\"Cy\nOx\",,2\nAl,1,3\nBo,3,5\n")
      == CommandResult { stderr: tally(3, 0, 1) }
    expect small_print(saved("star.svg")).ends_with(
      "x is 1 for Cy Ox* (row 2). "
        + "Quotes run 1 row over several lines of the file: Cy Ox* (row 2, lines 2–3)."
    )
  })
}

test "empty rows above the header count towards row numbers and lines" with scenarios {
  with_tool(() => {
    old_mac = "\u{feff}\"\r\",\r;;\rname;\"mass,\rkg\"\rAnn;1,5\rBob;2,5\rCat;9\r"
    expect run_command("- --row 4 -o cr.svg", input: old_mac) == CommandResult {}
    expect captions(run_command("- --row 4", input: old_mac))[0] == "Ann (row 4): tapped"
    expect finale(saved("cr.svg")).name == "CAT"
    expect small_print(saved("cr.svg")).ends_with("the header (row 3, lines 4–5).")

    expect run_command("-", input: ",,\nname,x\nAnn,1\n\"Bob,2\n")
      == refusal(1, "line 4: a quote isn't closed")
  })
}

test "an accounting zero shows no decimal mark" with scenarios {
  with_tool(() => {
    euros = "name;x\nAnn;- €\nBob;1.200 €\nCat;900 €\n"
    expect run_command("- -o euros.svg", input: euros) == CommandResult {}
    expect finale(saved("euros.svg")).name == "CAT"
    expect run_command("- --decimal comma -o euros.svg", input: euros) == CommandResult {}
    expect finale(saved("euros.svg")).name == "BOB"
  })
}

test "a lone heading with a comma is refused, and so are semicolons that are lined up with tabs"
    with scenarios {
  with_tool(() => {
    expect run_command("-", input: "mass, kg\n1\n2\n")
      == refusal(1, "no numeric column was found, and 2 rows don't have the header's 2 cells")
    expect run_command("-", input: "name;\tage\nAnn;\t30\nBob;\t31\n")
      == refusal(1, "can't tell which mark separates the cells (put quotes round the headings)")
  })
}

test "a column that mixes units is refused, with the first two" with scenarios {
  with_tool(() => {
    expect run_command("-", input: "Item,Price,Stock\nHat,$5,3\nCape,7,4\nWig,6 €,9\nDrum,£8,2\n")
      == refusal(1, "Price mixes $ and € (try --ignore)")
  })
}

test "with no file, the table that --sample prints performs" with scenarios {
  with_tool(() => {
    expect run_command("-", input: run_command("--sample").stdout) == run_command("")
    expect run_command("").exit_code == 0 and run_command("").stderr == tally(716, 2)
    expect run_command("--sample pets.csv").exit_code == 2
  })
}

test "a tap that doesn't name one usable row is refused" with scenarios {
  with_tool(() => {
    expect run_command("pets.csv --tap Zed")
      == refusal(1, "no row is called \"Zed\" (try --label or --row)")
    expect run_command("pets.csv --tap Cy")
      == refusal(1, "row 4 can't be tapped, since it has no number for mass")
    expect run_command("pets.csv --row 1")
      == refusal(1, "there's no row 1 to tap (the header is row 1)")
    expect run_command("pets.csv --row 2 --tap Ann").exit_code == 2
  })
}

test "a poster can be saved, but never over its own table" with scenarios {
  with_tool(() => {
    expect run_command("pets.csv --tap dee -o dee.svg") == CommandResult { stderr: pets_tally }
    expect read_file("dee.svg") == poster_for(pets, tap: :number(5))
    expect run_command("pets.csv -o ./pets.csv") == refusal(2, "--out is the table itself")
    expect read_file("pets.csv") == pets
  })
}

test "a table that comes through a pipe isn't saved over" with scenarios {
  with_tool(() => {
    expect run_command("- -o pets.csv", input: pets) == refusal(2, "--out is the table itself")
    expect read_file("pets.csv") == pets
  })
}

const not_a_poster = "--out would replace a file that isn't a poster"

test "a slip with --out doesn't destroy a table or a note" with scenarios {
  with_tool(() => {
    (trio, note) = ("name,x\nAnn,1\nBob,2\nCat,5\n", "Buy more custard.\n")
    write_file("t.csv", trio)
    write_file("notes.txt", note)
    for slip in ["-o t.csv", "-o t.csv pets.csv", "--sample -o t.csv", "--sample -o notes.txt"] {
      expect run_command(slip) == refusal(2, not_a_poster)
    }

    expect run_command("- -o t.csv", input: "name,x\nCat,5\nBob,2\nAnn,1\n")
      == refusal(2, not_a_poster)

    // A poster can still be saved over an earlier one.
    expect run_command("t.csv --tap Cat -o p.svg") == CommandResult {}
    expect run_command("t.csv --tap Ann -o p.svg") == CommandResult {}
    expect read_file("p.svg") == poster_for(trio, tap: :name("Ann"))
    expect read_file("t.csv") == trio and read_file("notes.txt") == note
  })
}

// The ways for a command to come by what it writes.
table Source | arguments: Str {
  file       | "pets.csv"
  pipe       | "-"
  sample     | "--sample"
}

// Checks what a command does when --out names a file that holds `before`.
fn expect_only_spare_files_replaced(source: Source, before: [u8]) {
  output = if source is :sample { sample.table_text() } else { poster_for(pets) }
  write_file("out", before)
  outcome = run_command("{source.arguments} -o out", input: pets)
  if before.is_empty() or before.starts_with("<svg") or before == output.bytes {
    stderr: Text = if source is :sample { "" } else { pets_tally }
    expect outcome == CommandResult { stderr } and read_file("out") == output
  } else {
    expect outcome == refusal(2, not_a_poster) and read_file_bytes("out") == before
  }
}

const openings = [
  "",
  "<",
  "<sv",
  "<svg",
  "<svg ",
  "<SVG ",
  " <svg ",
  "\u{feff}<svg ",
  "<?xml ",
  "\n",
]

test "whatever a file holds, it's replaced only if it's empty or begins as a poster does" (
  source: Source,
  rest: List<u8>,
) with scenarios {
  with_tool(() => {
    for opening in openings {
      expect_only_spare_files_replaced(source, concat([opening, rest]))
    }
  })
}

test "--sample saves over its own table, but not once that's been edited" with scenarios {
  with_tool(() => {
    own = sample.table_text()
    for before in [own, own + "\n", own.trim_suffix("\n") + "0", "{own.first_bytes(999)}"] {
      expect_only_spare_files_replaced(:sample, before)
    }

    // Here it's the table that performs.
    write_file("out", own)
    expect run_command("-o out") == refusal(2, "--out is the table itself")
  })
}

test "a damaged table gets a poster or a refusal" (position: u8, new_byte: u8?) {
  var input = copy "n,x,y\n\"A, B\",1,2e3\nCy,-2,\nDi,.5,7\nEd,.5,7\n".bytes
  at = Int(position) % input.size
  if new_byte is some(byte) { input[at] = byte } else { input.truncate(at) }
  cast = sheet.read(input) catch _ { return }
  image = poster.draw(show.Show(cast, :first))
  expect image.count("class='drop'") == cast.rows.size and not image.contains("NaN")
}
