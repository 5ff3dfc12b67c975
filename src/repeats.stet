// Characters that a reading may leave out, since each is printed where another is.
import ./page { Page, Place }
import ./spelling { is_gap }

// Each repeat has an original, which is the character that's read in its place. That comes earlier
// in the `order` that the methods take, and may be a repeat itself.
pub type Repeats { originals: Map<Place, Place> }

pub fn Repeats.new() -> Repeats { Repeats { originals: Map() } }

// A character that's already a repeat keeps the original that it has.
pub fn Repeats.add(edit self, repeat: Place, original: Place) {
  _ = @originals.get_or_insert(repeat, original)
}

pub fn Repeats.has(self, place: Place) -> Bool { @originals.has(place) }

pub fn Repeats.is_empty(self) -> Bool { @originals.is_empty() }

pub fn Repeats.places(self) -> Set<Place> { Set.of(@originals.keys()) }

// A character that isn't a repeat is its own original.
pub fn Repeats.original_of(self, place: Place) -> Place { @originals.get(place) else place }

pub fn Repeats.retain_by_original(edit self, is_wanted: fn(Place) -> Bool) {
  @originals.retain((_, original) => is_wanted(original))
}

// A row is a run of characters that are listed together and have the same original. Returns all but
// the first of each row, as repeats of that first.
pub fn Repeats.in_a_row(self, order: [Place]) -> Repeats {
  var found = Repeats()
  for at, place in order {
    original = @originals.get(place) else continue
    previous = order[at - 1]
    if @original_of(previous) == original { found.add(place, found.original_of(previous)) }
  }

  found
}

// How many times a character that's read is printed, counting its repeats. `second` is the repeat
// that's listed right after it, if any is.
data Tally { first: Place, second: Place? = none, times: Int = 1, is_blank: Bool }

fn Repeats.tallies(self, page: Page, order: [Place]) -> List<Tally> {
  var tallies = List<Tally>(), positions = Map<Place, Int>()
  for at, place in order {
    if @originals.get(place) is some(original) {
      positions[place] = positions[original]
      edit tally = tallies[positions[place]]
      tally.times += 1
      if order[at - 1] == tally.first { tally.second = place }
    } else {
      positions[place] = tallies.size
      tallies.push(Tally { first: place, is_blank: is_gap(page.text_at(place)) })
    }
  }

  tallies
}

fn is_double_letter(tallies: [Tally], at: Int) -> Bool {
  neighbors = [at - 1, at + 1].filter_map(beside => {
    tally = try tallies.get(beside)
    if tally.is_blank { none } else { tally.times }
  })

  neighbors.max() is some(times) and tallies[at].times >= 2 * times
}

// The repeats that may be the second of a double letter. The two letters of a ligature such as "ff"
// may share one box, and then the pair is printed twice as often as the characters beside it.
pub fn Repeats.second_letters(self, page: Page, order: [Place]) -> Set<Place> {
  if @is_empty() { return Set() }

  tallies = @tallies(page, order)
  var found = Set<Place>()
  for at, tally in tallies {
    if tally.second is some(second) and is_double_letter(tallies, at) { found.add(second) }
  }

  found
}
