// The rules about names: which spellings are one name, and how a name is shown. A river is made
// from its name's `key`, so any change to that changes rivers that people have.
import unicode
import ./river { River }

pub type Name = Text where not key(it).is_empty(), "can't be blank"
pub type Names = List<Name> where it.size > 0

// A pasted name picks up these invisible marks, which only give byte order, writing direction or
// where a line may break. The joiners U+200C and U+200D aren't among them, since some scripts spell
// with those.
fn is_ignored(char: Char) -> Bool {
  char is '\u{ad}' | '\u{61c}' | '\u{200b}' | '\u{200e}' | '\u{200f}' | '\u{202a}'..='\u{202e}'
    | '\u{2060}' | '\u{2066}'..='\u{2069}' | '\u{feff}'
}

pub fn without_marks(text: Str) -> Text {
  claim if not text.char_list().any(char => is_ignored(char)) { result == text }

  stripped = Text.from_chars(text.char_list().filter(char => not is_ignored(char)))
  proof unicode.utf8_round_trips_text(stripped)
  stripped
}

// Phones and word processors put these look-alikes for a plain apostrophe or space.
fn plain_char(char: Char) -> Char {
  match char {
    '\u{2018}' | '\u{2019}' => '\''
    '\u{a0}' | '\u{202f}' => ' '
    else => char
  }
}

fn without_look_alikes(name: Str) -> Text {
  claim if name.char_list().all(char => plain_char(char) == char) { result == name }

  plain = Text.from_chars(name.char_list().map(char => plain_char(char)))
  proof unicode.utf8_round_trips_text(plain)
  plain
}

// Names that differ only in invisible marks, in look-alikes, in case, in spaces at their ends
// or in how an accent was typed are the same. The marks go first, since one can shield a space or
// detach an accent.
pub fn key(name: Str) -> Text {
  // People's rivers were made from this key, so a name without marks or look-alikes has to keep it.
  claim if not name.char_list().any(char => {
    is_ignored(char) or char is '\u{2018}' | '\u{2019}' | '\u{a0}' | '\u{202f}'
  }) {
    result == unicode.name_key(name)
  }

  unicode.name_key(without_look_alikes(without_marks(name)))
}

// How a timetable or a message shows a name. Its case and its look-alikes stay as they were typed.
pub fn spelling(name: Str) -> Text { unicode.trim(without_marks(name)) }

// How a name was typed makes no difference to its river.
pub proof fn one_name_has_one_river(name: Str, retyped: Str, seed: Int) {
  require key(name) == key(retyped)
  claim identical(River.named(name, seed), River.named(retyped, seed))
}

// Adding an invisible mark anywhere in a name leaves its river the same.
pub proof fn a_mark_changes_no_river(name: Str, pasted: Str, at: Size, mark: Char, seed: Int) {
  require is_ignored(mark), at <= name.char_list().size
  require pasted.char_list() == name.char_list()[..at] + [mark] + name.char_list()[at..]
  claim identical(River.named(pasted, seed), River.named(name, seed))
}

// Putting a curly apostrophe or a no-break space for a plain one leaves a name's river the same.
pub proof fn a_look_alike_changes_no_river(
  name: Str,
  pasted: Str,
  at: Size,
  char: Char,
  seed: Int,
) {
  require at < name.char_list().size
  require (name.char_list()[at], char) is ('\'', '\u{2018}' | '\u{2019}')
    | (' ', '\u{a0}' | '\u{202f}')
  require pasted.char_list() == name.char_list()[..at] + [char] + name.char_list()[at + 1..]
  claim identical(River.named(pasted, seed), River.named(name, seed))

  spec chars = name.char_list()
  prove chars == chars[..at] + [chars[at]] + chars[at + 1..]
  spec before = chars[..at].filter(c => not is_ignored(c))
  spec after = chars[at + 1..].filter(c => not is_ignored(c))
  prove without_marks(name).char_list() == before + [chars[at]] + after
  prove without_marks(pasted).char_list() == before + [char] + after
  prove without_marks(name).char_list().map(c => plain_char(c))
    == without_marks(pasted).char_list().map(c => plain_char(c))
  prove without_look_alikes(without_marks(name)) == without_look_alikes(without_marks(pasted))
}
