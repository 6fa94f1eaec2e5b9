// Telling whether two names would be taken for each other.
import unicode

// Two names have the same key if they differ only in capitals, spacing or invisible characters.
pub fn key(name: Str) -> Text {
  var visible = ""
  for c in name.chars {
    if not unicode.is_default_ignorable(c) { visible.push_char(c) }
  }

  unicode.name_key(unicode.words(visible).join(" "))
}
