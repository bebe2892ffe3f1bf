import /test/audience { within, words }
import ./stagehands { page_for }

test "each callout points at its act" {
  text = "n,x\nAl,0\nBo,1\nCy,50\nDi,53\nEd,60\n"
  page = page_for(text)
  expect words(page, "callouts") == ["THE LAST DROP", "THE LEAP", "THE PAIR", "THE TAP"]

  spots = audience.drops(page).map(drop => drop.center)
  expected = [spots[4], spots[1].mix(spots[2], 0.5), spots[0].mix(spots[1], 0.5), spots[0]]
  for at, hoop in within(page, "callouts", "circle") {
    expect distance(point(hoop.number("cx"), hoop.number("cy")), expected[at]) < 0.02
  }
}

test "a label keeps clear of the ice, and on the floor" {
  floor = Circle { center: point(0, 0), radius: 640 }
  shard = Segment { from: point(0, 0), to: step(point(0, 0), each(0.0, 1.0, 2.0, 4.7), 600) }
  callout = Callout { label: "THE LAST DROP", hoop: Circle { center: shard.to, radius: 12 } }
  label = find_room(callout, floor, [shard], [])
  expect not is_near(label, shard, 26)
  expect label.from.length() < 640 and label.to.length() < 640
}
