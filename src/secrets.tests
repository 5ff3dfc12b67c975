fn item(line: Int, text: Str) -> Item {
  Item { line, query: Query.of(text) else panic("it has something to look for") }
}

test "blank lines are skipped but counted, however the list was saved" {
  lines = ["keep: Lee Street", "", "Ann", " \t\u{a0}", "keep:-500", "Bob Roy"]
  ending = each("\n", "\r\n")
  source = each("", "\u{feff}") + lines.join(ending) + each("", ending)
  expect read(source) == Secrets {
    entries: [item(3, "Ann"), item(6, "Bob Roy")],
    phrases: [item(1, "Lee Street"), item(5, "-500")],
  }
}

test "only a line that begins with exactly keep: spares anything" {
  line = each("Keep: Lee", " keep: Lee", "keep Lee", "upkeep: Lee")
  expect read(line) == Secrets { entries: [item(1, line)], phrases: [] }
}

test "a list with no entries is refused" {
  expect read(each("", "\u{feff}", "\r\n \r\n", "keep: Lee Street\n")) fails :no_entries
}

test "a line with nothing to look for is refused by its number" {
  line = each("'", "´ ¨", "\u{200b}", "___", "keep:", "keep: '")
  expect read("Ann\n\n{line}\nLee") fails :nothing_to_look_for(3)
}

test "a list in Windows-1252 or UTF-16 is refused" {
  expect read([0x4d, 0xfc, 0x6c, 0x6c]) fails :not_utf8
  expect read([0xff, 0xfe, 0x41, 0, 0x6c, 0]) fails :not_utf8
}

table Ending | text: Str {
  lf         | "\n"
  cr         | "\r"
  cr_lf      | "\r\n"
}

type Content = entry | phrase | blank
type Marks = Int where 0 <= it <= 2
data SavedLine { marks: Marks, content: Content, ending: Ending }

test "lists that are joined keep all their lines, however each was saved" (lines: List<SavedLine>) {
  var source = "Ann\n", entries: List<Item> = [item(1, "Ann")], phrases = List<Item>()
  for at, SavedLine { marks, content, ending } in lines {
    source.add("\u{feff}".repeat(marks))
    match content {
      :entry => {
        source.add("Bob {at}")
        entries.push(item(at + 2, "Bob {at}"))
      }
      :phrase => {
        source.add("keep: Lee {at}")
        phrases.push(item(at + 2, "Lee {at}"))
      }
      :blank => source.add(" ")
    }

    source.add(ending.text)
  }

  expect read(source) == Secrets { entries, phrases }
}

// A control character that was accepted would join two names into one that is never found.
test "a character between two names ends the line, is refused, or is part of the entry" {
  for code in 0..0x3000 {
    c = Char.of(u32(code)) else continue
    source = "Lee\nAnn{c}Bob"
    if c is '\n' | '\r' {
      expect read(source).entries == [item(1, "Lee"), item(2, "Ann"), item(3, "Bob")]
    } else if code is 0..=8 | 0xb..=0x1f | 0x7f..=0x9f | 0x2028 | 0x2029 {
      expect read(source) fails :control_character(2)
    } else {
      expect read(source).entries == [item(1, "Lee"), item(2, "Ann{c}Bob")]
    }
  }
}

test "the first line with a control character is named, even if it's blank or follows a bad one" {
  expect read("'\r\u{c}\rAnn\u{0}") fails :control_character(2)
}
