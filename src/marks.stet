// Occurrences may overlap a great deal. So a reading's clusters each get a mark, and the places of
// the marked ones are gathered once.
import ./page { Place }
import ./reading { Occurrence, Reading }

pub spec fn is_marked(marks: [Bool], one: Occurrence) -> Bool {
  every at, mark in marks { mark or not one.first <= at < one.end }
}

pub fn mark(edit marks: [Bool], one: Occurrence) {
  claim every at, mark in marks { mark == ((old marks)[at] or one.first <= at < one.end) }

  for at in one.first..one.end { marks[at] = true }
}

pub fn marked_places(reading: Reading, marks: [Bool]) -> Set<Place> {
  claim every place: Place {
    result.has(place)
      == any at, cluster in reading.clusters { marks.get(at) == true and cluster.places.has(place) }
  }

  var places = Set<Place>()
  for at, cluster in reading.clusters {
    if marks[at] { places.extend(cluster.places) }
  }

  places
}
