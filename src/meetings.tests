import ./likeness { Bond }

fn seized(anchor: Size, gap: F64) -> Drop {
  Drop { row: 0, anchor, bond: Bond { strain: (gap * gap).bits(), low: 0, high: 0 } }
}

test "needles meet across twins and near twins, but not across a longer needle" {
  drops = [seized(0, 0), seized(0, 5), seized(1, 0), seized(2, 0.5), seized(3, 5), seized(0, 5)]
  expect find_meetings(drops, 1) == [
    Meeting { earlier: 1, later: 3, is_onward: true },
    Meeting { earlier: 1, later: 4, is_onward: true },
    Meeting { earlier: 3, later: 4, is_onward: true },
    Meeting { earlier: 1, later: 5, is_onward: false },
  ]
}

test "a fork is too narrow if its needles agree, and a chain if it doubles back" {
  (degrees, whole_turns) = (each(0.0, 9.0, -9.0, 11.0, 90.0, -169.0, 171.0, 180.0), each(0.0, -2.0))
  heading = 1 + (degrees + 360 * whole_turns).to_radians()
  fork = Meeting { earlier: 1, later: 2, is_onward: false }
  expect fork.is_too_narrow(1, heading) == (degrees.abs() < 10)
  expect Meeting { ..fork, is_onward: true }.is_too_narrow(1, heading) == (degrees.abs() > 170)
}
