// Bold text that's printed a letter at a time reads as "BBoobb", and two layers may read as
// "BBoObB". This works out which characters to leave out, to read them as a person does.
import ./copies { Repeats, repeats }
import ./layers { Letters }
import ./page { Page, Place }
import ./reading { Scope }
import ./spelling { is_gap }

// What to leave out for one more reading of the page.
pub data Omission { places: Set<Place>, scope: Scope }

// A character and its later copies. `second` is the copy that's listed right after it, if any is.
data Stack { first: Place, second: Place? = none, times: Int = 1, is_blank: Bool }

fn stacks_of(page: Page, places: [Place], repeated: Map<Place, Place>) -> List<Stack> {
  var stacks = List<Stack>(), positions = Map<Place, Int>()
  for at, place in places {
    if repeated.get(place) is some(earlier) {
      positions[place] = positions[earlier]
      edit stack = stacks[positions[place]]
      stack.times += 1
      if places[at - 1] == stack.first { stack.second = place }
    } else {
      positions[place] = stacks.size
      stacks.push(Stack { first: place, is_blank: is_gap(page.text_at(place)) })
    }
  }

  stacks
}

// The two letters of a ligature such as "ff" may share one box, and then the second looks like a
// copy. But the pair is printed twice as often as the characters beside it.
fn is_double_letter(stacks: [Stack], at: Int) -> Bool {
  neighbors = [at - 1, at + 1].filter_map(beside => {
    stack = try stacks.get(beside)
    if stack.is_blank { none } else { stack.times }
  })

  neighbors.max() is some(times) and stacks[at].times >= 2 * times
}

// The repeats that may be the second of a double letter. The page is read both with and without
// them, since one letter that's printed twice looks just the same.
fn second_letters(page: Page, places: [Place], repeated: Map<Place, Place>) -> Set<Place> {
  stacks = stacks_of(page, places, repeated)
  var found = Set<Place>()
  for at, stack in stacks {
    if stack.second is some(second) and is_double_letter(stacks, at) { found.add(second) }
  }

  found
}

// Another layer's letters are in the same stacks as bold text's, and may be listed first. So these
// are just the repeats that follow an earlier printing closely: the first map has those that are
// in its block, and the second those that are listed right after it.
fn close_repeats(page: Page, first_of: Map<Place, Place>) -> List<Map<Place, Place>> {
  var latest = Map<Place, Place>(), in_block = Map<Place, Place>(), in_a_row = Map<Place, Place>()
  places = page.places()
  for at, place in places {
    first = first_of.get(place) else continue
    previous = latest.get(first) else first
    if previous.block == place.block { in_block[place] = previous }
    if previous == places[at - 1] { in_a_row[place] = previous }
    latest[first] = place
  }

  [in_block, in_a_row]
}

// What to leave out of a layer, with and without its double letters. Only the printings that are
// listed in a row are counted for those, since a word in one box adds to just one of its letters.
fn outside_layer(page: Page, order: [Place], displaced: Map<Place, Place>) -> List<Set<Place>> {
  var in_a_row = Map<Place, Place>()
  for at, place in order {
    first = displaced.get(place) else continue
    if order[at - 1] == first or in_a_row.get(order[at - 1]) == first { in_a_row[place] = first }
  }

  outside = Set.of(displaced.keys())
  [outside, outside.difference(second_letters(page, order, in_a_row))]
}

// One layer has the first letter at each spot, and the other has the last of the rest. A letter
// that has its spot to itself may belong to either, so each layer is read with and without those.
fn layer_omissions(page: Page, first_of: Map<Place, Place>, known: [Omission]) -> List<Omission> {
  letters = Letters(page)
  later = letters.displaced(page, letters.places, first_of)
  if later.is_empty() { return [] }

  // A word in one box may be listed among its letters, so the first layer's letters go last.
  backward = letters.places.reversed().sorted_by(place => not later.has(place))
  earlier = letters.displaced(page, backward, first_of)
  alone = Set.of(letters.places.filter(place => not later.has(place) and not earlier.has(place)))
  layers = outside_layer(page, letters.places, later) + outside_layer(page, backward, earlier)
  ways = layers.map(places => Omission { places, scope: :layer })
    + [later, earlier].map(other => Omission {
      places: alone.union(Set.of(other.keys())),
      scope: :overlaps,
    })

  // A reading of the same stacks as another would only point out each of its words once more.
  var seen = known.map(omission => stacks_read(letters.places, omission.places, first_of))
  seen.push(stacks_read(letters.places, Set(), first_of))
  var found = List<Omission>()
  for Omission { places, scope } in ways {
    stacks = stacks_read(letters.places, places, first_of)
    if not seen.has(stacks) {
      seen.push(stacks)
      found.push(Omission { places: letters.with_blanks(page, places), scope })
    }
  }

  found
}

fn stacks_read(places: [Place], omitted: Set<Place>, first_of: Map<Place, Place>) -> List<Place> {
  places.filter(place => not omitted.has(place)).map(place => first_of.get(place) else place)
}

// The layers come last.
pub fn omissions(page: Page) -> List<Omission> {
  // Whole stacks don't depend on the order of their printings. But a later printing may join two
  // narrow letters into one stack, so each guess finds names that the other misses.
  Repeats { copy_of, first_of } = repeats(page)
  var found = List<Omission>()
  for repeated in [copy_of, first_of] + close_repeats(page, first_of) {
    if repeated.is_empty() { continue }

    all_repeats = Set.of(repeated.keys())
    doubled = second_letters(page, page.places(), repeated)
    for places in [all_repeats, all_repeats.difference(doubled)] {
      if not places.is_empty() { found.push_unique(Omission { places, scope: :full_text }) }
    }
  }

  found + layer_omissions(page, first_of, found)
}
