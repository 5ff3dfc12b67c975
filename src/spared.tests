type Position = Int where 0 <= it <= 9
data Ends { a: Position, b: Position, is_whole: Bool }

fn Ends.extent(self) -> Extent {
  Extent { first: min(@a, @b), last: max(@a, @b), is_whole: @is_whole }
}

test "the first phrase with a whole occurrence around it is named" (phrases: List<List<Ends>>) {
  var extents = PhraseExtents {}
  for line, phrase in phrases { extents.add(line, phrase.map(ends => ends.extent())) }

  for first in 0..=9 {
    for last in first..=9 {
      expected = phrases.find_where(phrase => phrase.any(ends => {
        ends.is_whole and ends.extent().first <= first and last <= ends.extent().last
      }))

      expect extents.first_around(Extent { first, last, is_whole: true }) == expected
    }
  }
}
