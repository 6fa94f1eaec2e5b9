// Tidying, comparing and sorting names. They're treated as they read, whatever stray spaces or
// invisible characters they were typed with.
import unicode
import extra/text_order

// Leaves no spaces at its ends, and one for any run of spaces or line breaks. An archer's or a
// club's name is saved like this, though an older one may not have been.
pub fn tidy(name: Str) -> Text {
  unicode.words(name).filter(it => not it.is_blank()).join(" ")
}

// Two names have the same key if they differ only in capitals, spacing or invisible characters.
pub fn key(name: Str) -> Text { unicode.name_key(visible(name)) }

// For alphabetical order.
pub fn sort_key(name: Str) -> Text { text_order.sort_key(visible(name)) }

fn visible(name: Str) -> Text {
  var kept = ""
  for c in name.chars {
    if not unicode.is_default_ignorable(c) { kept.push_char(c) }
  }

  tidy(kept)
}
