// Bold text that's printed a letter at a time reads as "BBoobb". This works out which characters to
// leave out, to read it as a person does.
import ./copies { Repeats, repeats }
import ./page { Page, Place }
import ./spelling { is_gap }

// A character and its later copies. `second` is the copy that's listed right after it, if any is.
data Stack { first: Place, second: Place? = none, times: Int = 1, is_blank: Bool }

fn stacks_of(page: Page, repeated: Map<Place, Place>) -> List<Stack> {
  var stacks = List<Stack>(), positions = Map<Place, Int>()
  places = page.places()
  for at, place in places {
    if repeated.get(place) is some(earlier) {
      positions[place] = positions[earlier]
      edit stack = stacks[positions[place]]
      stack.times += 1
      if places[at - 1] == stack.first { stack.second = place }
    } else {
      positions[place] = stacks.size
      stacks.push(Stack { first: place, is_blank: is_gap(page.text_at(place)) })
    }
  }

  stacks
}

// The two letters of a ligature such as "ff" may share one box, and then the second looks like a
// copy. But the pair is printed twice as often as the characters beside it.
fn is_double_letter(stacks: [Stack], at: Int) -> Bool {
  neighbors = [at - 1, at + 1].filter_map(beside => {
    stack = try stacks.get(beside)
    if stack.is_blank { none } else { stack.times }
  })

  neighbors.max() is some(times) and stacks[at].times >= 2 * times
}

// The first set has all the repeats, and the second spares the double letters. Both are needed,
// since one letter that's printed twice looks just like a double letter.
fn ways_to_omit(page: Page, repeated: Map<Place, Place>) -> List<Set<Place>> {
  if repeated.is_empty() { return [] }

  stacks = stacks_of(page, repeated)
  var second_letters = Set<Place>()
  for at, stack in stacks {
    if stack.second is some(second) and is_double_letter(stacks, at) { second_letters.add(second) }
  }

  all_repeats = Set.of(repeated.keys())
  [all_repeats, all_repeats.difference(second_letters)]
}

// Another layer's letters are in the same stacks as bold text's, and may be listed first. So these
// are just the repeats that follow an earlier printing closely: the first map has those that are
// in its block, and the second those that are listed right after it.
fn close_repeats(page: Page, first_of: Map<Place, Place>) -> List<Map<Place, Place>> {
  var latest = Map<Place, Place>(), in_block = Map<Place, Place>(), in_a_row = Map<Place, Place>()
  places = page.places()
  for at, place in places {
    first = first_of.get(place) else continue
    previous = latest.get(first) else first
    if previous.block == place.block { in_block[place] = previous }
    if previous == places[at - 1] { in_a_row[place] = previous }
    latest[first] = place
  }

  [in_block, in_a_row]
}

// Each set is what to leave out for one more reading of the page.
pub fn omissions(page: Page) -> List<Set<Place>> {
  // Whole stacks don't depend on the order of their printings. But a later printing may join two
  // narrow letters into one stack, so each guess finds names that the other misses.
  Repeats { copy_of, first_of } = repeats(page)
  var found = List<Set<Place>>()
  for repeated in [copy_of, first_of] + close_repeats(page, first_of) {
    for omitted in ways_to_omit(page, repeated) {
      if not omitted.is_empty() { found.push_unique(omitted) }
    }
  }

  found
}
