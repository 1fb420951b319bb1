// Keeps a name or a title that's written from right to left from moving what's around it, and lets
// it read in its own direction. In markup, use layout's `Isolated`.

// Use this for one that goes in a sentence. Most need nothing, and are left as they are.
pub fn isolated(text: Str) -> Text {
  for c in text.chars {
    if may_turn_text(c) { return "\u{2068}{confined(text)}\u{2069}" }
  }

  text
}

// Takes out whatever would end an isolate early, or keep it from ending.
pub fn confined(text: Str) -> Text {
  var kept = ""
  for c in text.chars {
    match c {
      '\u{2066}'..='\u{2069}' => {}
      '\t' | '\n' | '\r' | '\u{1c}'..='\u{1f}' | '\u{85}' | '\u{2029}' => kept.push(' ')
      else => kept.push_char(c)
    }
  }

  kept
}

// Unicode keeps these blocks for right-to-left scripts, and has a few invisible controls too.
table may_turn_text(c: Char) -> Bool {
  '\u{590}'..='\u{8ff}' => true
  '\u{fb1d}'..='\u{fdff}' or '\u{fe70}'..='\u{fefc}' => true
  '\u{10800}'..='\u{10fff}' or '\u{1e800}'..='\u{1efff}' => true
  '\u{200f}' or '\u{202a}'..='\u{202e}' or '\u{2066}'..='\u{2069}' => true
  else                  => false
}
