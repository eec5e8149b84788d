// What pasting can do to a name. The lists are the owner's, and are kept apart from the code's own.
import unicode

pub const pasted_marks: List<Char> = (
  "\u{ad}\u{61c}\u{200b}\u{200e}\u{200f}\u{202a}\u{202b}\u{202c}\u{202d}\u{202e}\u{2060}"
    + "\u{2066}\u{2067}\u{2068}\u{2069}\u{feff}"
).char_list()

// Puts every mark before and after each character.
pub fn with_every_mark(name: Str) -> Text {
  marks = Text.from_chars(pasted_marks)
  marks + name.char_list().map(char => "{char}{marks}").join("")
}

// Each of these counts as the plain character beside it.
pub const look_alikes: List<(Char, Char)> = [
  ('\u{a0}', ' '),
  ('\u{2018}', '\''),
  ('\u{2019}', '\''),
  ('\u{202f}', ' '),
]

pub fn typed_plainly(char: Char) -> Char {
  look_alikes.first_where(pair => pair.0 == char).map(pair => pair.1) else char
}

// Other ways to type the same name.
pub fn retypings(name: Str) -> List<Text> {
  [
    unicode.upper(name),
    unicode.lower(name),
    unicode.nfd(name),
    unicode.nfc(name),
    with_every_mark(name),
    " \u{a0}{name}\r\n\u{3000}",
  ]
}
