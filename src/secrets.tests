fn item(line: Int, text: Str) -> Item {
  Item { line, query: Query.of(text) else panic("it has something to look for") }
}

test "blank lines are skipped but counted, however the list was saved" {
  lines = ["keep: Lee Street", "", "Ann", " \t\u{a0}", "keep:-500", "Bob Roy"]
  ending = each("\n", "\r\n")
  source = each("", "\u{feff}") + lines.join(ending) + each("", ending)
  expect read(source) == Secrets {
    entries: [item(3, "Ann"), item(6, "Bob Roy")],
    phrases: [item(1, "Lee Street"), item(5, "-500")],
  }
}

test "only a line that begins with exactly keep: spares anything" {
  line = each("Keep: Lee", " keep: Lee", "keep Lee", "upkeep: Lee")
  expect read(line) == Secrets { entries: [item(1, line)], phrases: [] }
}

test "a list with no entries is refused" {
  expect read(each("", "\u{feff}", "\r\n \r\n", "keep: Lee Street\n")) fails :no_entries
}

test "a line with nothing to look for is refused by its number" {
  line = each("'", "´ ¨", "\u{200b}", "keep:", "keep: '")
  expect read("Ann\n\n{line}\nLee") fails :nothing_to_look_for(3)
}

test "a list in Windows-1252 or UTF-16 is refused" {
  expect read([0x4d, 0xfc, 0x6c, 0x6c]) fails :not_utf8
  expect read([0xff, 0xfe, 0x41, 0, 0x6c, 0]) fails :not_utf8
}
