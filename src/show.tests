import ./stagehands { show_for }

const pets = "name,age\nAnn,1\nBo,2\nBo,3\nCy,\nann,4\nDee  Dee,9\n"

fn tapped_number(tap: Tap) -> Int { show_for(pets, tap: tap).row(0).number }

test "a row is tapped by its name or its number, and the first by default" {
  expect tapped_number(:first) == 2
  expect tapped_number(:number(4)) == 4
  expect tapped_number(:name("dee  DEE")) == 7
  expect tapped_number(:name("Ann")) == 2 and tapped_number(:name("ann")) == 6
}

test "a tap that doesn't name one usable row is refused" {
  expect tapped_number(:name("Bo")) fails BadTap.ambiguous("Bo", [3, 4])
  expect tapped_number(:name("ANN")) fails BadTap.ambiguous("ANN", [2, 6])
  expect show_for("n,x\nAl,\nAl,1\n", tap: :name("Al")) fails BadTap.ambiguous("Al", [2, 3])
  expect tapped_number(each(:name("Cy"), :number(5))) fails BadTap.left_out(_)
  expect tapped_number(each(:name("Zed"), :number(1), :number(8))) fails BadTap.unknown(_)
}
