// Which differences between two texts are ignored when they're compared.
import unicode

// Turkish has İ as the capital of i, and I as the capital of ı. So to ignore case, all four are
// alike.
const dot_above = '\u{307}'

// True for white space, and for the likes of a soft hyphen or a zero-width joiner.
fn is_invisible(c: Char) -> Bool { c.is_space() or unicode.is_default_ignorable(c) }

fn is_dash(c: Char) -> Bool { unicode.category(c) is :dash_punctuation or c == '−' }

// Text as it's compared: without case, spacing or ligatures, and with one kind of dash and quote.
// Returns none if that leaves nothing.
pub fn spelling(text: Str, keeps_dashes: Bool) -> List<Char>? {
  claim if result is some(letters) { not letters.is_empty() }

  var letters = List<Char>()
  for c in unicode.fold_full(unicode.nfkd(text)).chars {
    if is_dash(c) {
      if keeps_dashes { letters.push('-') }
    } else if not is_invisible(c) and not (c == dot_above and letters.last() == 'i') {
      letters.push(match c {
        '‘' | '’' | '‚' | '‛' | 'ʼ' => '\''
        '“' | '”' | '„' | '\u{201f}' => '"'
        'ı' => 'i'
        else => c
      })
    }
  }

  if letters.is_empty() { none } else { letters }
}

// True for a mark that goes over or under the character before it.
pub fn is_accent(text: Str) -> Bool {
  text.bytes.decode_char(0) is some((first, _)) and unicode.category(first) is :nonspacing_mark
}
