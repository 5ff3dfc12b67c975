type Step = Int where 0 <= it <= 20
type Count = Int where 0 <= it <= 400

test "the index finds what looking at every entry does, in the same order" (
  count: Count,
  columns: Step,
  x: Step,
  y: Step,
) {
  entries = List.filled_by(count, index => {
    (left, top) = (index % (columns + 1), index / (columns + 1))
    bounds = Bounds { left, top, right: left + 1, bottom: top + 1 }
    Entry { place: Place { block: 0, index }, bounds }
  })

  wanted = Bounds { left: x, top: y, right: x + 2, bottom: y + 3 }
  expect Index(entries).near(wanted)
    == entries.filter(entry => wanted.meets(entry.bounds)).map(entry => entry.place)
}

test "putting entries in order of position loses none" (count: Count, columns: Step) {
  entries = List.filled_by(count, index => {
    (left, top) = (-index / (columns + 1), index % (columns + 1))
    Entry {
      place: Place { block: 0, index },
      bounds: Bounds { left, top, right: left, bottom: top },
    }
  })

  expect by_position(entries).sorted_by(entry => entry.place.index) == entries
}
