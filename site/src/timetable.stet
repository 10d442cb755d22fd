// The contacts that are coming: the spells in which a link stays open.
import ./fleet { Node }
import ./orbits { Beat }
import ./sky { Sky }

// The link is open from the beat `opens` up to the beat `closes`, but not in that one.
pub data Contact { opens: Beat, closes: Beat }

// The contacts between two nodes, in order, cut off at the beats `from` and `until`.
pub fn contacts(sky: Sky, a: Node, b: Node, from: Beat, until: Beat) -> List<Contact> {
  claim every beat in from..until { sky.is_open(a, b, beat) == covers(result, beat) }
  claim every contact in result { from <= contact.opens < contact.closes <= until }
  claim are_apart(result)

  var found = List<Contact>()
  for beat in from..until {
    if sky.is_open(a, b, beat) { add_beat(edit found, beat) }
  }

  found
}

fn add_beat(edit found: List<Contact>, beat: Beat) {
  proved require every contact in found { contact.opens < contact.closes <= beat }
  proved require are_apart(found)
  claim every contact in found { contact.opens < contact.closes <= beat + 1 }
  claim every contact in found {
    contact.opens == beat or any before in old found { before.opens == contact.opens }
  }

  claim are_apart(found)
  claim every other: Beat {
    covers(found, other) == (other == beat or covers(old found, other))
  }

  var opens = beat
  if found.last() is some(last) and last.closes == beat {
    opens = last.opens
    _ = found.pop()
  }

  found.push(Contact { opens, closes: beat + 1 })
}

// Each contact ends before the next begins, with at least one closed beat between them. So none is
// out of order, overlaps another or is split in two.
spec fn are_apart(found: [Contact]) -> Bool {
  every i in 1..found.size { found[i - 1].closes < found[i].opens }
}

spec fn covers(found: [Contact], beat: Int) -> Bool {
  found.count(contact => contact.opens <= beat < contact.closes) > 0
}
