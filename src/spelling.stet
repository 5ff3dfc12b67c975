// Which differences between two texts are ignored when they're compared.
import unicode

// This is typed both for an apostrophe and for an accent.
pub const acute_sign = "´"

// True for white space, and for the likes of a soft hyphen or a zero-width joiner.
fn is_invisible(c: Char) -> Bool { c.is_space() or unicode.is_default_ignorable(c) }

fn is_dash(c: Char) -> Bool { unicode.category(c) is :dash_punctuation or c == '−' }

fn is_mark(c: Char) -> Bool { unicode.category(c) is :nonspacing_mark }

// This is for text that's been taken apart, which turns ´ and ¨ into a space and a mark.
fn is_ignored(c: Char) -> Bool {
  is_invisible(c) or is_mark(c) or c is '_' | '\'' | '‘' | '’' | '‚' | '‛' | 'ʼ' | '`' | '′'
}

// Text as it's compared: without case, spacing, underscores, ligatures, accents or apostrophes, and
// with one kind of dash and quote. Returns none if that leaves nothing.
pub fn spelling(text: Str, keeps_dashes: Bool) -> List<Char>? {
  claim if result is some(letters) { not letters.is_empty() }

  // Accents go before case does, since folding turns the Greek iota subscript into a letter.
  var bare = ""
  for c in unicode.nfkd(text).chars {
    if not is_ignored(c) { bare.push_char(c) }
  }

  var letters = List<Char>()
  for c in unicode.fold_full(bare).chars {
    if is_dash(c) {
      if keeps_dashes { letters.push('-') }
    } else {
      letters.push(match c {
        '“' | '”' | '„' | '\u{201f}' => '"'
        'ı' => 'i'  // Its Turkish capital is I.
        else => c
      })
    }
  }

  if letters.is_empty() { none } else { letters }
}

// True for what may come between two words: white space or a dash.
pub fn is_gap(text: Str) -> Bool {
  unicode.nfkd(text).chars.all(c => is_invisible(c) or is_dash(c))
}

// True for a mark that goes over or under the character before it, and for one that's written by
// itself, such as ¨.
pub fn is_accent(text: Str) -> Bool {
  if text.bytes.is_ascii() or text.starts_with(acute_sign) { return false }

  parts = unicode.nfkd(text).char_list()
  is_mark(parts[0]) or (parts.any(is_mark) and parts.all(c => c == ' ' or is_mark(c)))
}

// True if there's an acute accent on or after the last letter.
pub fn ends_with_acute(text: Str) -> Bool {
  unicode.split_suffix_where(unicode.nfkd(text), is_ignored).1.contains("\u{301}")
}
