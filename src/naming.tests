// The claims take the library's key and the list of invisible marks on trust, so these test both.
import ./pasting { look_alikes, pasted_marks, retypings, typed_plainly }

// No character from here on has a case or is a space.
const first_untried_char = 0x20000

// Its capital is I, whose small letter is i. So IŞIK and Işık are two names.
const dotless_i = 'ı'

fn tried_chars() -> List<Char> {
  List.filled_by(first_untried_char, code => u32(code)).filter_map(code => Char.of(code))
}

test "case, accents and spaces at its ends don't make another name, in any script" {
  split = tried_chars().filter(char => {
    name = "a{char}b"
    retypings(name).any(retyped => key(retyped) != key(name))
  })

  expect split == [dotless_i]
}

test "pasted marks are ignored, look-alikes are plain, and every other character keeps its key" {
  var changed = List<Char>()
  for code in 0..=0x10ffff {
    char = Char.of(u32(code)) else continue
    name = "a{char}b"
    expect (key(name) == "ab") == pasted_marks.has(char)
    if key(name) != unicode.name_key(name) { changed.push(char) }
  }

  expect changed == (pasted_marks + look_alikes.map(pair => pair.0)).sorted()
  for (pasted, plain) in look_alikes { expect key("a{pasted}b") == "a{plain}b" }
}

// These affect their neighbors: spaces are trimmed, accents are reordered and combined, and so are
// the parts of a Korean syllable.
const touchy_chars: List<Char> =
  " \u{a0}eEßΣ\u{301}\u{323}\u{345}\u{1100}\u{1161}\u{200d}".char_list()

type Keystroke = any_char(Char) | touchy(u8) | mark(u8) | look_alike(u8)

test "wherever marks and look-alikes stand, a name has its plain spelling's old key" (
  keystrokes: List<Keystroke>,
) {
  var plain = "", pasted = ""
  for keystroke in keystrokes {
    char = match keystroke {
      :any_char(drawn) => drawn
      :touchy(index) => touchy_chars[index % touchy_chars.size]
      :mark(index) => pasted_marks[index % pasted_marks.size]
      :look_alike(index) => look_alikes[index % look_alikes.size].0
    }

    pasted.push_char(char)
    if not pasted_marks.has(char) { plain.push_char(typed_plainly(char)) }
  }

  expect key(plain) == unicode.name_key(plain)
  expect key(pasted) == key(plain)
}

test "names that are nearly alike have their own rivers" {
  (one, other) = each(
    ("René", "Rene"),
    ("Ẹ́bùn", "Ẹ̀bùn"),
    ("Anne-Marie", "Anne Marie"),
    ("Anne-Marie", "Anne\u{2011}Marie"),
    ("N'Dri", "N\u{2bc}Dri"),
    ("Nana Akua", "Nana \u{a0}Akua"),
    ("Ɛsi", "Esi"),
    ("IŞIK", "Işık"),
    ("Ama", "Amma"),
    ("{"Nana ".repeat(99)}Ama", "{"Nana ".repeat(99)}Esi"),
  )

  expect River.named(one, 0) != River.named(other, 0)
}
