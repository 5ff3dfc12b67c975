// Finds the characters near a spot without looking at every one on the page. Characters that follow
// one another are usually close together, so a whole group of them can be ruled out at once.
import ./page { Place }
import ./shape { Bounds }

const group_size = 128

pub data Entry { place: Place, bounds: Bounds }

pub type Index { pub readonly entries: List<Entry>, groups: List<Bounds> }
  claim @groups.size == @entries.size.ceil_div(group_size)
  claim every at, entry in @entries { entry.bounds.is_within(@groups[at / group_size]) }

// The entries may be in any order, but reading order is quickest.
pub fn Index.new(take entries: List<Entry>) -> Index {
  claim result.entries == entries

  var groups = List<Bounds>()
  for at, entry in entries {
    invariant groups.size == at.ceil_div(group_size)
    invariant every done in 0..at { entries[done].bounds.is_within(groups[done / group_size]) }

    if at % group_size == 0 { groups.push(entry.bounds) }
    groups[at / group_size] = groups[at / group_size].joined(entry.bounds)
  }

  Index { entries, groups }
}

// Puts entries in an order that's quick however the page was listed: in strips down the page, each
// from left to right.
pub fn by_position(take entries: List<Entry>) -> List<Entry> {
  strip_size = group_size * (1 + (entries.size / group_size).isqrt())
  entries.sort_by_int(entry => entry.bounds.top)
  for start in 0..entries.size by strip_size {
    entries[start..min(start + strip_size, entries.size)].sort_by_int(entry => entry.bounds.left)
  }

  entries
}

// Returns the places of the entries that meet these bounds, in the entries' order.
pub fn Index.near(self, bounds: Bounds) -> List<Place> {
  claim every entry in @entries {
    if bounds.meets(entry.bounds) { result.has(entry.place) }
  }

  claim every place in result {
    any entry in @entries { entry.place == place }
  }

  var found = List<Place>()
  for group, around in @groups {
    invariant every done, entry in @entries {
      if done < group * group_size and bounds.meets(entry.bounds) { found.has(entry.place) }
    }

    if not bounds.meets(around) { continue }

    for at in group * group_size..min((group + 1) * group_size, @entries.size) {
      if bounds.meets(@entries[at].bounds) { found.push(@entries[at].place) }
    }
  }

  found
}
