// Finds the needles that meet, so that none is laid along another, where it would show a join that
// isn't there. A needle is known by the turn of the drop that it seized.
import ./freeze { Drop }

// `is_onward` is true if the later needle leads on from the earlier one's tip. Otherwise the two
// fork.
pub data Meeting { earlier: Size, later: Size, is_onward: Bool }

const least_degrees = 10.0

// The headings are the two needles' own, each from the drop that seized to the one that was seized.
pub fn Meeting.is_too_narrow(self, earlier_heading: F64, later_heading: F64) -> Bool {
  alignment = (later_heading - earlier_heading).cos()
  (if @is_onward { -alignment } else { alignment }) > least_degrees.to_radians().cos()
}

// Follows the ice between two needles, as long as it has no gap over `near`.
fn meeting(drops: [Drop], earlier: Size, later: Size, near: F64) -> Meeting? {
  if drops[earlier].bond.gap() == 0 or drops[later].bond.gap() == 0 { return none }
  var one = earlier, other = drops[later].anchor
  while one != other {
    // A drop freezes after its anchor, so the later of the two is never where their ways join.
    if one < other { swap(edit one, edit other) }
    if one != earlier and drops[one].bond.gap() > near { return none }
    one = drops[one].anchor
  }

  Meeting { earlier, later, is_onward: one == earlier }
}

// Needles meet at a drop, at twins, or at drops that are joined by gaps of up to `near`.
pub fn find_meetings(drops: [Drop], near: F64) -> List<Meeting> {
  var found = List<Meeting>()
  for later in 1..drops.size {
    for earlier in 1..later {
      if meeting(drops, earlier, later, near) is some(met) { found.push(met) }
    }
  }

  found
}
