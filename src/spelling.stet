// Lots are told apart by their exact names, so the bad lot under another spelling would be clear.
import unicode

const dot_above = '\u{307}'

// Says whether a name isn't the wanted one, but a reader would take it for that.
pub fn is_mistakable(name: Str, wanted: Str) -> Bool {
  if name == wanted { return false }
  seen = appearance(name)
  expected = appearance(wanted)

  // A comment that has no space before it becomes part of the name.
  seen == expected or seen.starts_with("{expected}#")
}

// What's left of a name without its case, its invisible characters and its choice of dashes.
fn appearance(name: Str) -> Text {
  var visible = ""
  for char in unicode.nfkc(name).chars {
    if unicode.category(char) == :dash_punctuation or char == '\u{2212}' {
      visible.push('-')
    } else if not char.is_space() and not unicode.is_default_ignorable(char) {
      visible.push_char(char)
    }
  }

  with_plain_i(unicode.name_key(visible))
}

// Turkish pairs i with İ and ı with I, while other languages pair i with I, so all four count as
// one letter. The name is already in lower case, where İ is an i with a dot among its accents.
fn with_plain_i(name: Str) -> Text {
  var plain = "", is_on_i = false
  for char in unicode.nfd(name).chars {
    if unicode.category(char) != :nonspacing_mark { is_on_i = char is 'i' | 'ı' }
    if is_on_i and char == dot_above { continue }
    plain.push_char(if char == 'ı' { 'i' } else { char })
  }

  plain
}

// Writes a name for a message, with the code of each character that might not be what it seems.
pub fn spelled_out(name: Str) -> Text {
  var text = ""
  for char in name.chars {
    if Int(char) < 128 or unicode.is_letter(char) and not unicode.is_default_ignorable(char) {
      text.push_char(char)
    } else {
      text.add("<U+{Int(char).hex(4).upper_ascii()}>")
    }
  }

  text
}
