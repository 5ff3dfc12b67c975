// A customer's list of secrets: what it holds, and how it's read.
import ./reading { Query }

const keep_prefix = "keep:"

// An entry or a phrase to spare. Its line is counted from 1, and is all that a message may give.
pub data Item { line: Int, query: Query }

pub data Secrets { entries: List<Item>, phrases: List<Item> }

pub type BadList = not_utf8 | no_entries | nothing_to_look_for(line: Int)

pub fn BadList.message(self) -> Text {
  match self {
    :not_utf8 => "isn't UTF-8 text"
    :no_entries => "has no entries"
    :nothing_to_look_for(line) => "line {line}: has nothing to look for"
  }
}

pub fn read(source: [u8]) -> Secrets {
  text = source.utf8() else fail BadList.not_utf8
  var entries = List<Item>(), phrases = List<Item>()
  for at, content in text.lines() {
    if content.chars.all(c => c.is_space()) { continue }

    line = at + 1
    phrase = content.strip_prefix(keep_prefix)
    query = Query.of(phrase else content) else fail BadList.nothing_to_look_for(line)
    if phrase is none {
      entries.push(Item { line, query })
    } else {
      phrases.push(Item { line, query })
    }
  }

  if entries.is_empty() { fail BadList.no_entries }
  Secrets { entries, phrases }
}
