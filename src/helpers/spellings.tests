// Draws names and titles that may look alike, each with how it reads on a screen.

pub table Word | typed: Str          | looks: Str {
  plain        | "Zoë"               | "zoë"
  capitals     | "ZOË"               | "zoë"
  loose_accent | "Zoe\u{308}"        | "zoë"
  soft_hyphen  | "Zo\u{ad}ë"         | "zoë"
  split_accent | "Zoe\u{34f}\u{308}" | "zoë"
  sans_serif   | "\u{1d5b9}oë"       | "zoë"
  other        | "Lee"               | "lee"
  first        | "(1)"               | "(1)"
  second       | "(2)"               | "(2)"
  one_symbol   | "\u{2475}"          | "(2)"
}

// Each looks like one space between words, and like nothing at the end.
pub table Gap | typed: Str {
  space       | " "
  two_spaces  | "  "
  no_break    | "\u{a0}"
  line_break  | "\n"
  zero_width  | " \u{200b}"
  direction   | "\u{200e} "
}

pub data Spelling { first: Word, second: (Gap, Word)?, ending: Gap? }

pub fn Spelling.typed(self) -> Text {
  var typed = Text(@first.typed)
  if @second is some((gap, word)) { typed.add("{gap.typed}{word.typed}") }
  if @ending is some(gap) { typed.add(gap.typed) }
  typed
}

pub fn Spelling.looks(self) -> Text {
  if @second is some((_, word)) { "{@first.looks} {word.looks}" } else { Text(@first.looks) }
}
