// Comparing what people type or paste by how it looks.
import unicode

// Leaves out what can't be seen, and puts one plain space between words.
pub fn tidy(text: Str) -> Text {
  var visible = ""
  for letter in text.chars {
    if not unicode.is_default_ignorable(letter) { visible.push_char(letter) }
  }

  unicode.words(visible).join(" ")
}

// Two names or codes are the same if they differ only in case, spacing or invisible characters.
// The store's unique indexes use this, so a release won't start if it gives two saved rows one key.
pub fn spelling_key(text: Str) -> Text { unicode.name_key(tidy(text)) }
