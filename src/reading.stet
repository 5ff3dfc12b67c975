// Searches a page's text as one run, so that a passage can carry on into the next line or block.
import ./page { Page, Place }
import ./spelling { acute_sign, ends_with_acute, is_accent, spelling }

// What to look for. A ´ that follows an occurrence is the accent of "José", but the apostrophe of
// "Ann´s", so it's only taken if the passage ends with that accent.
pub data Query { letters: List<Char>, keeps_dashes: Bool, takes_acute_sign: Bool }
  where not letters.is_empty()

// Dashes are skipped like spaces, to find a name that's hyphenated at the end of a line, or a
// number that's grouped another way. But a dash at either end, as in "-500", has to be removed too.
pub fn Query.of(passage: Str) -> Query? {
  claim if result is some(query) { spelling(passage, query.keeps_dashes) == query.letters }

  dashed = try spelling(passage, keeps_dashes: true)
  keeps_dashes = dashed.first() == '-' or dashed.last() == '-'
  letters = try spelling(passage, keeps_dashes)
  Query { letters, keeps_dashes, takes_acute_sign: ends_with_acute(passage) }
}

// Something that's worked out for the text both with its dashes and without them, since a query may
// need either.
pub data ByDashes<T> { with_dashes: T, without_dashes: T }

pub fn ByDashes.for_query(self, query: Query) -> read T {
  from self

  if query.keeps_dashes { @with_dashes } else { @without_dashes }
}

// A character, and the accents that follow it as characters of their own. They're withheld
// together.
pub data Cluster { places: List<Place>, text: Text }

// The clusters have just these places, in order, and the text that the page has there.
pub spec fn are_clusters_of(clusters: [Cluster], page: Page, places: [Place]) -> Bool {
  clusters.flat_map(cluster => cluster.places) == places
    and every cluster in clusters { cluster.is_on(page) }
    and every at in 1..clusters.size { not is_accent(page.text_at(clusters[at].places[0])) }
}

spec fn Cluster.is_on(self, page: Page) -> Bool {
  @places.size > 0
    and @text.bytes == @places.flat_map(place => page.bytes_at(place))
    and every at, place in @places {
      page.has(place) and (at == 0 or is_accent(page.text_at(place)))
    }
}

fn cluster(page: Page, places: [Place]) -> List<Cluster> {
  claim are_clusters_of(result, page, places)

  var clusters = List<Cluster>()
  for at, place in places {
    invariant are_clusters_of(clusters, page, places[..at])

    text = page.text_at(place)
    if is_accent(text) and clusters.pop() is some(base) {
      clusters.push(Cluster { places: base.places + [place], text: base.text + text })
    } else {
      clusters.push(Cluster { places: [place], text })
    }
  }

  clusters
}

// The clusters' spellings, end to end. Each goes from its start to the next one's.
data Spelled { letters: List<Char>, starts: List<Size> }

spec fn Spelled.is_in_order(self) -> Bool {
  @starts.first() == 0 and @starts.last() == @letters.size and every later in 0..@starts.size {
    every at in 0..later { @starts[at] <= @starts[later] }
  }
}

spec fn Spelled.spells(self, clusters: [Cluster], keeps_dashes: Bool) -> Bool {
  @is_in_order() and @starts.size == clusters.size + 1 and every at, cluster in clusters {
    @starts[at] <= @starts[at + 1] <= @letters.size
      and @letters[@starts[at]..@starts[at + 1]] == (spelling(cluster.text, keeps_dashes) else [])
  }
}

fn Spelled.new(clusters: [Cluster], keeps_dashes: Bool) -> Spelled {
  claim result.spells(clusters, keeps_dashes)

  var letters = List<Char>(), starts: List<Size> = [0]
  for cluster in clusters {
    letters.append(spelling(cluster.text, keeps_dashes) else [])
    starts.push(letters.size)
  }

  Spelled { letters, starts }
}

spec fn Spelled.occurs_at(self, wanted: [Char], start: Int) -> Bool {
  0 <= start <= @letters.size - wanted.size and @letters[start..start + wanted.size] == wanted
}

// The cluster has one of these letters, or is between two of them.
spec fn Spelled.is_among(self, at: Int, start: Int, end: Int) -> Bool {
  0 <= at < @starts.size - 1 and @starts[at] < end and start < @starts[at + 1]
}

// The cluster is in some occurrence of these letters.
spec fn Spelled.is_found(self, at: Int, wanted: [Char]) -> Bool {
  any start in 0..@letters.size {
    @occurs_at(wanted, start) and @is_among(at, start, start + wanted.size)
  }
}

// Returns the first letter of every occurrence, in order. Occurrences may overlap.
fn Spelled.starts_of(self, wanted: [Char]) -> List<Size> {
  require wanted.size > 0
  claim every start: Size { result.has(start) == @occurs_at(wanted, start) }

  var found = List<Size>()
  for start in 0..@letters.size - wanted.size + 1 {
    // Most starts are ruled out more quickly by their first letter.
    if @letters[start] != wanted[0] { continue }
    if @letters[start..start + wanted.size] == wanted { found.push(start) }
  }

  found
}

// Returns the first cluster, and the one after the last.
fn Spelled.clusters_among(self, start: Size, end: Size) -> (Size, Size) {
  proved require @is_in_order() and start < end <= @letters.size
  claim result.0 < result.1 < @starts.size
  claim every at: Int { (result.0 <= at < result.1) == @is_among(at, start, end) }

  first = @starts.partition_point(offset => offset <= start) - 1
  (first, @starts.partition_point(offset => offset < end))
}

// How much of the page a reading has. overprint.stet lists the readings.
pub type Scope =
  | full_text     // All of it, or all but copies.
  | whole_layer   // One of two layers, with the letters that are alone in their spots.
  | shared_spots  // One of two layers, only where it shares a spot with the other.

pub type Reading {
  pub readonly clusters: List<Cluster>,
  pub readonly scope: Scope,
  spelled: ByDashes<Spelled>,
}
  claim @spelled.with_dashes.spells(@clusters, true)
  claim @spelled.without_dashes.spells(@clusters, false)

// Reads the characters at these places.
pub fn Reading.new(page: Page, places: [Place], scope: Scope = :full_text) -> Reading {
  claim are_clusters_of(result.clusters, page, places)

  clusters = cluster(page, places)
  spelled = ByDashes {
    with_dashes: Spelled(clusters, keeps_dashes: true),
    without_dashes: Spelled(clusters, keeps_dashes: false),
  }

  Reading { clusters, scope, spelled }
}

// The claims make this choice for themselves, so that they check the one in `for_query`.
spec fn Reading.spelled_for(self, query: Query) -> Spelled {
  if query.keeps_dashes { @spelled.with_dashes } else { @spelled.without_dashes }
}

// The character is part of some occurrence of the query.
pub spec fn Reading.finds(self, query: Query, place: Place) -> Bool {
  opaque

  spelled = @spelled_for(query)
  any at, cluster in @clusters {
    cluster.places.has(place)
      and (spelled.is_found(at, query.letters)
        or (query.takes_acute_sign
          and cluster.text.starts_with(acute_sign)
          and spelled.is_found(at - 1, query.letters)))
  }
}

// An occurrence's first letter in the spelling, and the range of clusters that it takes.
pub data Occurrence { start: Size, first: Size, end: Size }

// The query is spelled at the occurrence's start, which takes those letters' clusters and any ´.
pub spec fn Reading.occurs(self, query: Query, one: Occurrence) -> Bool {
  opaque

  spelled = @spelled_for(query)
  after = one.start + query.letters.size
  spelled.occurs_at(query.letters, one.start)
    and one.first < one.end <= @clusters.size
    and every at, cluster in @clusters {
      (one.first <= at < one.end)
        == (spelled.is_among(at, one.start, after)
          or (query.takes_acute_sign
            and cluster.text.starts_with(acute_sign)
            and spelled.is_among(at - 1, one.start, after)))
    }
}

pub spec fn Reading.holds(self, one: Occurrence, place: Place) -> Bool {
  any at, cluster in @clusters { one.first <= at < one.end and cluster.places.has(place) }
}

fn Reading.occurrence_at(self, query: Query, start: Size) -> Occurrence {
  proved require @spelled_for(query).occurs_at(query.letters, start)
  claim result.start == start and @occurs(query, result)
  claim every other: Occurrence {
    if other.start == start and @occurs(query, other) { other == result }
  }

  (first, end) = @spelled.for_query(query).clusters_among(start, start + query.letters.size)
  has_sign = query.takes_acute_sign
    and @clusters.get(end) is some(next)
    and next.text.starts_with(acute_sign)
  Occurrence { start, first, end: if has_sign { end + 1 } else { end } }
}

// Returns every occurrence, in order. They may overlap.
pub fn Reading.occurrences(self, query: Query) -> List<Occurrence> {
  claim every one: Occurrence { result.has(one) == @occurs(query, one) }
  claim every one in result { one.first < one.end <= @clusters.size }
  claim every place: Place {
    @finds(query, place) == any one in result { @holds(one, place) }
  }

  starts = @spelled.for_query(query).starts_of(query.letters)
  var found = List<Occurrence>()
  for start in starts { found.push(@occurrence_at(query, start)) }
  found
}

pub fn Reading.places_of(self, one: Occurrence) -> List<Place> {
  claim every place: Place { result.has(place) == @holds(one, place) }

  @clusters[one.first..one.end].flat_map(cluster => cluster.places)
}

fn places_in(clusters: [Cluster], chosen: Set<Int>) -> Set<Place> {
  claim every place: Place {
    result.has(place)
      == any at, cluster in clusters { chosen.has(at) and cluster.places.has(place) }
  }

  var found = Set<Place>()
  for at in chosen {
    invariant every place: Place {
      found.has(place) == any done, cluster in clusters {
        chosen.has(done) and not _rest.has(done) and cluster.places.has(place)
      }
    }

    found.extend(clusters[at].places)
  }

  found
}

// Returns the characters of every occurrence, with all that's ignored inside it.
pub fn Reading.matches(self, query: Query) -> Set<Place> {
  claim every place: Place { result.has(place) == @finds(query, place) }

  // Occurrences may overlap a great deal, so each cluster's places are only added once.
  var chosen = Set<Int>()
  occurrences = @occurrences(query)
  for index, one in occurrences {
    invariant every at: Int {
      chosen.has(at) == any done in occurrences[..index] { done.first <= at < done.end }
    }

    for at in one.first..one.end { chosen.add(at) }
  }

  places_in(@clusters, chosen)
}
