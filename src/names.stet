// Decides when two names are the same hotel or holiday.
import unicode

const dot_above = '\u{307}'

// Names are compared and sorted by this. It ignores case, the Turkish dot on an i, the kind and
// number of spaces, and the curl of an apostrophe.
pub fn key(name: Str) -> Text {
  folded = unicode.words(unicode.name_key(name)).join(" ").replace("’", "'")
  if folded.contains("ı") or folded.contains("{dot_above}") { with_plain_i(folded) } else { folded }
}

// In lower case, İ is an i with a dot above, which may be among other accents.
fn with_plain_i(folded: Str) -> Text {
  var plain = "", is_on_i = false
  for char in unicode.nfd(folded).replace("ı", "i").chars {
    if unicode.category(char) != :nonspacing_mark { is_on_i = char == 'i' }
    if not (is_on_i and char == dot_above) { plain.push_char(char) }
  }

  unicode.nfc(plain)
}
