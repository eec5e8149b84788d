// What pasting can add to a name. The list is the owner's, and is kept apart from the code's own.

pub const pasted_marks: List<Char> = (
  "\u{ad}\u{61c}\u{200b}\u{200e}\u{200f}\u{202a}\u{202b}\u{202c}\u{202d}\u{202e}\u{2060}"
    + "\u{2066}\u{2067}\u{2068}\u{2069}\u{feff}"
).char_list()

// Puts every mark before and after each character.
pub fn with_every_mark(name: Str) -> Text {
  marks = Text.from_chars(pasted_marks)
  marks + name.char_list().map(char => "{char}{marks}").join("")
}
