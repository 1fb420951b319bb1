// Keys for comparing names and titles by how they read on a screen, and not by how they were typed.
import unicode

// Ignores capitals, invisible characters, extra spaces, and styled forms of a letter or a digit.
pub fn title_key(title: Str) -> Text {
  visible = only_chars(title, c => not unicode.is_default_ignorable(c))
  unicode.name_key(unicode.words(unicode.nfkc(visible)).join(" "))
}

// Goes by the letters alone. Numbering a name then leaves its key as it was, so it can't come to
// look like a name that has another key.
pub fn person_key(name: Str) -> Text {
  only_chars(title_key(name), c => unicode.is_word_char(c) and not unicode.is_digit(c))
}

fn only_chars(text: Str, is_kept: fn(Char) -> Bool) -> Text {
  var kept = ""
  for c in text.chars {
    if is_kept(c) { kept.push_char(c) }
  }

  kept
}
