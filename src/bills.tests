import /test/audience { within, words }
import /test/font
import ./stagehands { filling, page_for }

test "gaps are written to three figures" {
  expect [0.0, 123.4, 2.418, 0.01234, 3e-9].map(gap => figure(gap))
    == ["0", "123", "2.42", "0.0123", "3.00e-9"]
}

test "a gap that rounds up to a power of ten still has three figures" {
  expect [9.999e-8, 0.09999, 9.999].map(gap => figure(gap)) == ["1.00e-7", "0.100", "10.0"]
}

test "a gap of any size is written with three figures, which are the nearest" {
  for power in -165..=-3 {
    for digits in [10_000, 10_004, 10_006, 54_321, 99_949, 99_950, 99_951, 99_999] {
      gap = F64.from_decimal(digits, power)
      written = figure(gap)
      expect written.cut('e').0.replace(".", "").to_int() is some(shown) and 100 <= shown <= 999
      expect written.to_float() is some(value)
        and value.is_near(gap, F64.from_decimal(50_001, power - 3))
    }
  }
}

test "each act is billed with its rows and its evidence" {
  page = page_for("n,same,pies\nAl,7,0\nBo,7,1\nCy,7,50\nDi,7,53\nEd,7,60\n")
  expect words(page, "pair") == [
    "THE INSEPARABLE PAIR",
    "Al",
    "& Bo",
    "Rows 2 and 3: a gap of only 0.0376. No two are closer!",
  ]
  expect words(page, "leap") == [
    "THE DEATH-DEFYING LEAP",
    "from Bo",
    "to Cy",
    "Row 3 to row 4: a gap of 1.84, without a net!",
  ]
  expect words(page, "last") == [
    "AND FINALLY, ALL THE WAY FROM ROW 6",
    "THE LAST DROP TO FREEZE",
    "ED",
    "MADE STRANGE BY PIES",
    "Its pies is 60, against 53 for the most alike of all, Di (row 5). That's 100% of their difference!",
  ]
}

test "time t isn't billed as if it were temperature T" {
  last = audience.finale(page_for("run,t,T\na,1,20\nb,2,21\nc,3,20\nd,40,21\n"))
  expect last.headline == "MADE STRANGE BY T"
  expect last.evidence
    == "Its t is 40, against 2 for the most alike of all, b (row 3). That's 100% of their difference!"
}

test "a long heading is cut short, so that the rest of the evidence isn't" {
  (long, figure) = (each("W", "Ж", "i").repeat(500), each("9", "-1.2345678901234567e-10"))
  evidence = audience.finale(page_for("n,{long}\n{long},{figure}1\n{long},{figure}\n")).evidence
  expect evidence.starts_with("Its {long.first_bytes(16)}") and evidence.contains("… is ")
  expect evidence.ends_with("… (row 2). That's 100% of their difference!")
}

test "numbers are quoted as their cells have them" {
  expect audience.finale(page_for("n;Revenue\nAl;1e2\nBo;$1,250.00\n")).evidence
    .starts_with("Its Revenue is $1,250.00, against 1e2 for the most alike of all")
}

test "a long number is only cut short if the rest of the evidence would be" {
  (long, endless) = ("9." + "0".repeat(80), "1." + "0".repeat(500))
  expect audience.finale(page_for("n,x\nAl,1\nBo,{long}\n")).evidence
    .contains(" {long}, against 1 for")

  evidence = audience.finale(page_for("n,x\nAl,{endless}\nBo,{each(long, "9")}\n")).evidence
  expect evidence.starts_with("Its x is 9")
  expect evidence.ends_with(
    "0… for the most alike of all, Al (row 2). That's 100% of their difference!"
  )
}

test "however long a filled row's name, a star follows it everywhere on the poster" {
  name = "Ж".repeat(each(1, 15, 19, 20, 30, 31, 34, 35, 500))
  rows = each("\"{name}\n\",1,,2\n{name},,9,5\n", "{name},1,2,\n,,,3\n")
  page = page_for("n,x,y,z\n{rows}", filling)
  mentions = page.map(element => element.text).filter(text => text.contains("Ж"))
  expect mentions.size >= 4
  for text in mentions {
    endings = text.split_text("Ж").list()[1..]
    expect endings.last() != ""
    expect endings.all(rest => rest == "" or rest.starts_with("*") or rest.starts_with("…*"))
  }
}

test "a star follows a filled number, even if everything on its line is cut short" {
  (long, one) = ("W".repeat(500), "1." + "0".repeat(500))
  page = page_for("n,{long},y\n{long},,1\n{long},9{one},1\n{long},{one},\n", filling)
  evidence = audience.finale(page).evidence
  expect evidence.contains("0…, against 1.00") and evidence.contains("0…* for the most alike")
  expect evidence.ends_with("W…* (row 2). That's 100% of their difference!")
}

test "a last drop that has a twin is compared with the nearest row that differs" {
  expect audience.finale(page_for("x\n1\n2\n9\n9\n")).evidence
    .starts_with("Its x is 9, against 2 for the most alike but its twins")
  expect words(page_for("x\n1\n1\n"), "last").has("NOT STRANGE IN THE LEAST")
}

test "the Last Drop has the largest type, however long its name" {
  name = "W".repeat(each(1, 20, 500))
  page = page_for(each("n,x\n{name},1\n", "n,x\nA,1\nB,2\n{name},9\n"))
  sized = page.filter(element => element.tag.get("font-size") is not none)
  largest = within(sized, "last", "g").map(line => line.number("font-size")).max() else 0
  expect sized.all(line => line.groups.has("last") or line.number("font-size") < largest)
}

// Returns how wide a line of a group's lettering comes out in a real font, in pixels.
fn printed_width(page: [audience.Element], group: Str, text: Str) -> F64? {
  at = words(page, group).find_where(each => each == text) else panic("the group has that line")
  line = within(page, group, "g").filter(each => each.tag.get("font-size") is not none)[at]
  squeeze =
    audience.numbers_after((line.tag.get("transform") else "").replace(",", " "), "scale(")[0]
  (try font.width(text)) * line.number("font-size") * squeeze
}

test "a name in wide Cyrillic letters stays on its board" {
  page = page_for("n,x\nAl,1\nBo,2\nШишмаш Жижищев,30\n")
  expect printed_width(page, "last", audience.finale(page).name) is some(width) and width < 1480
}

test "a long name in any one letter of the font stays on its board" {
  for letter in font.letters() {
    name = "{letter}".repeat(60)
    page = page_for("n,x\n{name},1\nBo,2\n{name},30\n")
    expect printed_width(page, "pair", audience.pair(page).first) is some(width) and width < 728

    // A few letters have a capital that isn't listed.
    if printed_width(page, "last", audience.finale(page).name) is some(capitals) {
      expect capitals < 1480
    }
  }
}
