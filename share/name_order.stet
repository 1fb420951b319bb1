import text_search
import unicode

// People are listed by this. It disregards capitals and accents, alike in every language.
pub fn sort_key(name: Str) -> Text { text_search.fold(unicode.name_key(name)) }
