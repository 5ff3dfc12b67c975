import ./samples { line, page_of }

// Each capital is an original, and each small letter is a repeat of its capital. Returns the text
// with a dash for each character that's in a row behind another.
fn rows_in(text: Str) -> Text {
  order = page_of([line(text)]).places()
  var repeats = Repeats()
  for at, place in order {
    original = text.upper_ascii().find(text.upper_ascii()[at]) else panic("it's in the text")
    if original != at { repeats.add(place, order[original]) }
  }

  in_a_row = repeats.in_a_row(order)
  order
    .map(place => if in_a_row.has(place) { "-" } else { text[place.index..=place.index] })
    .join("")
}

test rows_in {
  ""        => ""
  "AaaBb"   => "A--B-"
  "ABab"    => "ABab"
  "ABaabbb" => "ABa-b--"
}
