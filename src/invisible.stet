// The invisible characters that a name picks up when it's pasted, and that are no part of it.
import unicode

// These only mark byte order, writing direction or where a line may break. The joiners U+200C and
// U+200D aren't among them, since some scripts spell with those. Any change here changes rivers.
pub fn is_ignored(char: Char) -> Bool {
  char is '\u{ad}' | '\u{61c}' | '\u{200b}' | '\u{200e}' | '\u{200f}' | '\u{202a}'..='\u{202e}'
    | '\u{2060}' | '\u{2066}'..='\u{2069}' | '\u{feff}'
}

pub fn strip(text: Str) -> Text {
  claim if not text.char_list().any(char => is_ignored(char)) { result == text }

  stripped = Text.from_chars(text.char_list().filter(char => not is_ignored(char)))
  proof unicode.utf8_round_trips_text(stripped)
  stripped
}
