// Lists the ways that a page is read, and the reason for each. Bold text that's printed a letter at
// a time is listed as "BBoobb", and two layers may be listed as "BBoObB". Which characters a person
// would pass over is a guess, so the page is read once for each guess, and any reading may match.
import ./copies { Stack, Stacks }
import ./layers { Layers }
import ./page { Page, Place }
import ./reading { Reading, Scope, are_clusters_of }

fn leave_out(places: [Place], unwanted: Set<Place>) -> List<Place> {
  claim result == places.filter(place => not unwanted.has(place))

  places.filter(place => not unwanted.has(place))
}

// The whole text is always read, since that's what anyone who has the cleaned page can search.
pub fn readings_of(page: Page) -> List<Reading> {
  claim result.size == 1 + omissions(page).size
  claim are_clusters_of(result[0].clusters, page, page.places())
  claim every at, omitted in omissions(page) {
    are_clusters_of(result[at + 1].clusters, page, leave_out(page.places(), omitted.places))
  }

  places = page.places()
  var readings: List<Reading> = [Reading(page, places)]
  others = omissions(page)
  for at, omitted in others {
    invariant readings.size == at + 1 and every done, earlier in others[..at] {
      are_clusters_of(readings[done + 1].clusters, page, leave_out(places, earlier.places))
    }

    readings.push(Reading(page, leave_out(places, omitted.places), omitted.scope))
  }

  readings
}

// What to leave out for one more reading of the page.
data Omission { places: Set<Place>, scope: Scope }

fn omissions(page: Page) -> List<Omission> {
  stacks = Stacks(page)
  for_copies = copy_omissions(page, stacks)
  for_copies + layer_omissions(page, stacks, for_copies)
}

// The readings for text that's printed more than once, as it is for a bold look.
fn copy_omissions(page: Page, stacks: Stacks) -> List<Omission> {
  if stacks.all_but_first.is_empty() { return [] }

  order = page.places()
  guesses = [
    // Without each copy of an earlier character. This keeps two narrow letters apart, even if a
    // later printing joins them into one stack.
    stacks.later_copies,
    // With just the first of each stack. This doesn't depend on the order of the printings, so it
    // finds an embossed name whose middle printing is last.
    stacks.all_but_first,
    // With a stack's first printing in each block. Another layer's letter may be in the same stack
    // as bold text's, and be listed first.
    stacks.repeats_in_block(order),
    // With the first of each row of a stack's printings. That's for the same reason, on a page
    // whose blocks don't tell the layers apart.
    stacks.all_but_first.in_a_row(order),
  ]

  var found = List<Omission>()
  for repeats in guesses {
    // Each is also read with its double letters, since one letter that's printed twice looks just
    // like the "ff" of a ligature.
    all = repeats.places()
    for places in [all, all.difference(repeats.second_letters(page, order))] {
      if not places.is_empty() { found.push_unique(Omission { places, scope: :full_text }) }
    }
  }

  found
}

// The readings for two layers that take turns in the listing, apart from any that are `known`.
fn layer_omissions(page: Page, stacks: Stacks, known: [Omission]) -> List<Omission> {
  layers = Layers.of(page, stacks) else return []
  Layers { letters, first, last } = layers
  alone = layers.alone()
  guesses = [
    // Each layer by itself, and again with its double letters.
    Omission { places: first.others, scope: :whole_layer },
    Omission { places: first.others.difference(first.second_letters), scope: :whole_layer },
    Omission { places: last.others, scope: :whole_layer },
    Omission { places: last.others.difference(last.second_letters), scope: :whole_layer },
    // Each layer without the letters that are alone in their spots, since those may be the other's.
    Omission { places: alone.union(first.others), scope: :shared_spots },
    Omission { places: alone.union(last.others), scope: :shared_spots },
  ]

  // A reading of the same stacks as another would only point out each of its words once more.
  var seen = known.map(omission => stacks_read(stacks, letters, omission.places))
  seen.push(stacks_read(stacks, letters, Set()))
  var found = List<Omission>()
  for Omission { places, scope } in take guesses {
    read = stacks_read(stacks, letters, places)
    if not seen.has(read) {
      seen.push(read)
      found.push(Omission { places: layers.with_blanks(page, places), scope })
    }
  }

  found
}

fn stacks_read(stacks: Stacks, letters: [Place], omitted: Set<Place>) -> List<Stack> {
  letters.filter(place => not omitted.has(place)).map(place => stacks.at(place))
}
