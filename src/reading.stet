// Searches a page's text as one run, so that a passage can carry on into the next line or block.
import ./page { Page, Place }
import ./spelling { acute_sign, ends_with_acute, is_accent, spelling }

// What to look for. A ´ that follows an occurrence is the accent of "José", but the apostrophe of
// "Ann´s", so it's only taken if the passage ends with that accent.
pub data Query { letters: List<Char>, keeps_dashes: Bool, takes_acute_sign: Bool }
  where not letters.is_empty()

// Dashes are skipped like spaces, to find a name that's hyphenated at the end of a line, or a
// number that's grouped another way. But a dash at either end, as in "-500", has to be removed too.
pub fn Query.of(passage: Str) -> Query? {
  claim if result is some(query) { spelling(passage, query.keeps_dashes) == query.letters }

  dashed = try spelling(passage, keeps_dashes: true)
  keeps_dashes = dashed.first() == '-' or dashed.last() == '-'
  letters = try spelling(passage, keeps_dashes)
  Query { letters, keeps_dashes, takes_acute_sign: ends_with_acute(passage) }
}

// A character, and the accents that follow it as characters of their own. They're withheld
// together.
pub data Cluster { places: List<Place>, text: Text }

// The clusters have just these places, in order, and the text that the page has there.
pub spec fn are_clusters_of(clusters: [Cluster], page: Page, places: [Place]) -> Bool {
  clusters.flat_map(cluster => cluster.places) == places
    and every cluster in clusters { cluster.is_on(page) }
    and every at in 1..clusters.size { not is_accent(page.text_at(clusters[at].places[0])) }
}

spec fn Cluster.is_on(self, page: Page) -> Bool {
  @places.size > 0
    and @text.bytes == @places.flat_map(place => page.bytes_at(place))
    and every at, place in @places {
      page.has(place) and (at == 0 or is_accent(page.text_at(place)))
    }
}

fn cluster(page: Page, places: [Place]) -> List<Cluster> {
  claim are_clusters_of(result, page, places)

  var clusters = List<Cluster>()
  for at, place in places {
    invariant are_clusters_of(clusters, page, places[..at])

    text = page.text_at(place)
    if is_accent(text) and clusters.pop() is some(base) {
      clusters.push(Cluster { places: base.places + [place], text: base.text + text })
    } else {
      clusters.push(Cluster { places: [place], text })
    }
  }

  clusters
}

// The clusters' spellings, end to end. Each goes from its start to the next one's.
data Spelled { letters: List<Char>, starts: List<Size> }

spec fn Spelled.is_in_order(self) -> Bool {
  @starts.first() == 0 and @starts.last() == @letters.size and every later in 0..@starts.size {
    every at in 0..later { @starts[at] <= @starts[later] }
  }
}

spec fn Spelled.spells(self, clusters: [Cluster], keeps_dashes: Bool) -> Bool {
  @is_in_order() and @starts.size == clusters.size + 1 and every at, cluster in clusters {
    @starts[at] <= @starts[at + 1] <= @letters.size
      and @letters[@starts[at]..@starts[at + 1]] == (spelling(cluster.text, keeps_dashes) else [])
  }
}

fn Spelled.new(clusters: [Cluster], keeps_dashes: Bool) -> Spelled {
  claim result.spells(clusters, keeps_dashes)

  var letters = List<Char>(), starts: List<Size> = [0]
  for cluster in clusters {
    letters.append(spelling(cluster.text, keeps_dashes) else [])
    starts.push(letters.size)
  }

  Spelled { letters, starts }
}

spec fn Spelled.occurs_at(self, wanted: [Char], start: Int) -> Bool {
  0 <= start <= @letters.size - wanted.size and @letters[start..start + wanted.size] == wanted
}

// The cluster has one of these letters, or is between two of them.
spec fn Spelled.is_among(self, at: Int, start: Int, end: Int) -> Bool {
  0 <= at < @starts.size - 1 and @starts[at] < end and start < @starts[at + 1]
}

// The cluster is in an occurrence that starts before `limit`.
spec fn Spelled.is_found_before(self, limit: Int, at: Int, wanted: [Char]) -> Bool {
  any start in 0..limit {
    @occurs_at(wanted, start) and @is_among(at, start, start + wanted.size)
  }
}

// Returns the first letter of every occurrence, in order. Occurrences may overlap.
fn Spelled.starts_of(self, wanted: [Char]) -> List<Size> {
  require wanted.size > 0
  claim every start: Size { result.has(start) == @occurs_at(wanted, start) }

  var found = List<Size>()
  for start in 0..@letters.size - wanted.size + 1 {
    // Most starts are ruled out more quickly by their first letter.
    if @letters[start] != wanted[0] { continue }
    if @letters[start..start + wanted.size] == wanted { found.push(start) }
  }

  found
}

// Returns the positions of the clusters in every occurrence.
fn Spelled.occurrences(self, wanted: [Char]) -> Set<Int> {
  proved require @is_in_order() and wanted.size > 0
  claim every at: Int {
    result.has(at) == @is_found_before(@letters.size, at, wanted)
  }

  var found = Set<Int>()
  starts = @starts_of(wanted)
  for index, start in starts {
    invariant every at: Int {
      found.has(at) == any done in starts[..index] { @is_among(at, done, done + wanted.size) }
    }

    (first, end) = @clusters_among(start, start + wanted.size)
    spec before = found
    for at in first..end {
      invariant every other: Int {
        found.has(other) == (before.has(other) or first <= other < at)
      }

      found.add(at)
    }
  }

  found
}

// Returns the first cluster, and the one after the last.
fn Spelled.clusters_among(self, start: Size, end: Size) -> (Size, Size) {
  proved require @is_in_order() and start < end <= @letters.size
  claim result.0 < result.1 < @starts.size
  claim every at: Int { (result.0 <= at < result.1) == @is_among(at, start, end) }

  first = @starts.partition_point(offset => offset <= start) - 1
  (first, @starts.partition_point(offset => offset < end))
}

// What a reading leaves out: at most copies, or else another layer, or that and every letter that's
// alone in its spot.
pub type Scope = full_text | layer | overlaps

pub type Reading {
  pub readonly clusters: List<Cluster>,
  pub readonly scope: Scope,
  with_dashes: Spelled,
  without_dashes: Spelled,
}
  claim @with_dashes.spells(@clusters, true) and @without_dashes.spells(@clusters, false)

// Reads the characters at these places.
pub fn Reading.new(page: Page, places: [Place], scope: Scope = :full_text) -> Reading {
  claim are_clusters_of(result.clusters, page, places)

  clusters = cluster(page, places)
  Reading {
    with_dashes: Spelled(clusters, keeps_dashes: true),
    without_dashes: Spelled(clusters, keeps_dashes: false),
    clusters,
    scope,
  }
}

pub spec fn Reading.finds(self, query: Query, place: Place) -> Bool {
  opaque

  spelled = if query.keeps_dashes { @with_dashes } else { @without_dashes }
  any at, cluster in @clusters {
    cluster.places.has(place)
      and (spelled.is_found_before(spelled.letters.size, at, query.letters)
        or (query.takes_acute_sign
          and cluster.text.starts_with(acute_sign)
          and spelled.is_found_before(spelled.letters.size, at - 1, query.letters)))
  }
}

fn places_in(clusters: [Cluster], chosen: Set<Int>) -> Set<Place> {
  claim every place: Place {
    result.has(place)
      == any at, cluster in clusters { chosen.has(at) and cluster.places.has(place) }
  }

  var found = Set<Place>()
  for at in chosen {
    invariant every place: Place {
      found.has(place) == any done, cluster in clusters {
        chosen.has(done) and not _rest.has(done) and cluster.places.has(place)
      }
    }

    found.extend(clusters[at].places)
  }

  found
}

// Adds each ´ that comes right after a chosen cluster.
fn with_acute_signs(clusters: [Cluster], chosen: Set<Int>) -> Set<Int> {
  claim every at, cluster in clusters {
    result.has(at)
      == (chosen.has(at) or (chosen.has(at - 1) and cluster.text.starts_with(acute_sign)))
  }

  var found = chosen
  for at, cluster in clusters {
    if cluster.text.starts_with(acute_sign) and chosen.has(at - 1) { found.add(at) }
  }

  found
}

// Returns the characters of every occurrence, with all that's ignored inside it.
pub fn Reading.matches(self, query: Query) -> Set<Place> {
  claim every place: Place { result.has(place) == @finds(query, place) }

  spelled = if query.keeps_dashes { @with_dashes } else { @without_dashes }
  chosen = spelled.occurrences(query.letters)
  places_in(
    @clusters,
    if query.takes_acute_sign { with_acute_signs(@clusters, chosen) } else { chosen },
  )
}

// An occurrence's first letter in the spelling, and the range of clusters that it takes.
pub data Occurrence { start: Size, first: Size, end: Size }

// The query is spelled at the occurrence's start, which takes those letters' clusters and any ´.
pub spec fn Reading.occurs(self, query: Query, one: Occurrence) -> Bool {
  opaque

  spelled = if query.keeps_dashes { @with_dashes } else { @without_dashes }
  after = one.start + query.letters.size
  spelled.occurs_at(query.letters, one.start)
    and one.first < one.end <= @clusters.size
    and every at, cluster in @clusters {
      (one.first <= at < one.end)
        == (spelled.is_among(at, one.start, after)
          or (query.takes_acute_sign
            and cluster.text.starts_with(acute_sign)
            and spelled.is_among(at - 1, one.start, after)))
    }
}

pub spec fn Reading.holds(self, one: Occurrence, place: Place) -> Bool {
  any at, cluster in @clusters { one.first <= at < one.end and cluster.places.has(place) }
}

fn Reading.occurrence_at(self, query: Query, start: Size) -> Occurrence {
  proved require if query.keeps_dashes {
    @with_dashes.occurs_at(query.letters, start)
  } else {
    @without_dashes.occurs_at(query.letters, start)
  }

  claim result.start == start and @occurs(query, result)
  claim every other: Occurrence {
    if other.start == start and @occurs(query, other) { other == result }
  }

  spelled = if query.keeps_dashes { @with_dashes } else { @without_dashes }
  (first, end) = spelled.clusters_among(start, start + query.letters.size)
  has_sign = query.takes_acute_sign
    and @clusters.get(end) is some(next)
    and next.text.starts_with(acute_sign)
  Occurrence { start, first, end: if has_sign { end + 1 } else { end } }
}

// The same as `matches`, but one occurrence at a time.
pub fn Reading.occurrences(self, query: Query) -> List<Occurrence> {
  claim every one: Occurrence { result.has(one) == @occurs(query, one) }
  claim every one in result { one.first < one.end <= @clusters.size }
  claim every place: Place {
    @finds(query, place) == any one in result { @holds(one, place) }
  }

  spelled = if query.keeps_dashes { @with_dashes } else { @without_dashes }
  var found = List<Occurrence>()
  for start in spelled.starts_of(query.letters) { found.push(@occurrence_at(query, start)) }
  found
}

pub fn Reading.places_of(self, one: Occurrence) -> List<Place> {
  claim every place: Place { result.has(place) == @holds(one, place) }

  @clusters[one.first..one.end].flat_map(cluster => cluster.places)
}
