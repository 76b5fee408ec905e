// When two names are the same. Every name of a person, an activity or a device is matched by this.
import unicode

const dot_above: Char = '\u{307}'

// Names have the same key in any case, with any of four apostrophes, and whether or not an i has
// its dot, since Turkish pairs I with ı and İ with i. A key is for comparing, and isn't printed.
pub fn name_key(name: Str) -> Text {
  folded = unicode.name_key(name)
  if folded.is_ascii() or folded.chars.all(char => char != dot_above and plain(char) == char) {
    return folded
  }

  // Once it's taken apart, an İ is an i with a dot among the accents that follow it.
  var key = "", is_on_i = false
  for char in unicode.nfd(folded).chars {
    if unicode.category(char) is not :nonspacing_mark { is_on_i = char is 'i' | 'ı' }
    if is_on_i and char == dot_above { continue }
    key.push_char(plain(char))
  }

  unicode.nfc(key)
}

fn plain(char: Char) -> Char {
  match char {
    '’' | '‘' | 'ʼ' => '\''
    'ı' => 'i'
    else => char
  }
}
