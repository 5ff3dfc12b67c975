// A customer's list of secrets: what it holds, and how it's read.
import unicode
import ./reading { Query }

const keep_prefix = "keep:"
const byte_order_mark = '\u{feff}'

// An entry or a phrase to spare. Its line is counted from 1, and is all that a message may give.
pub data Item { line: Int, query: Query }

pub data Secrets { entries: List<Item>, phrases: List<Item> }

pub type BadList =
  | not_utf8
  | control_character(line: Int)
  | no_entries
  | nothing_to_look_for(line: Int)

pub fn BadList.message(self) -> Text {
  match self {
    :not_utf8 => "isn't UTF-8 text"
    :control_character(line) => "line {line}: has a control character or a Unicode line break"
    :no_entries => "has no entries"
    :nothing_to_look_for(line) => "line {line}: has nothing to look for"
  }
}

// These mean that the list is in UTF-16, or ends its lines some other way. Either would hide its
// entries.
fn is_refused(c: Char) -> Bool {
  (unicode.category(c) is :control and c != '\t') or c is '\u{2028}' | '\u{2029}'
}

pub fn read(source: [u8]) -> Secrets {
  text = source.utf8() else fail BadList.not_utf8
  with_lf = text.replace("\r\n", "\n").replace("\r", "\n")
  lines = with_lf.lines()
  if lines.find_where(saved => saved.chars.any(is_refused)) is some(at) {
    fail BadList.control_character(at + 1)
  }

  var entries = List<Item>(), phrases = List<Item>()
  for at, saved in lines {
    // Lists that were joined may each have begun with a mark.
    content = unicode.split_prefix_where(saved, c => c == byte_order_mark).1
    if content.chars.all(c => c.is_space()) { continue }

    line = at + 1
    phrase = content.strip_prefix(keep_prefix)
    query = Query.of(phrase else content) else fail BadList.nothing_to_look_for(line)
    if phrase is none {
      entries.push(Item { line, query })
    } else {
      phrases.push(Item { line, query })
    }
  }

  if entries.is_empty() { fail BadList.no_entries }
  Secrets { entries, phrases }
}
