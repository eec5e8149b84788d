// The claims take `key` on trust: they'd hold if it told every spelling apart, or no names at all.
import ./sea

// No character from here on has a case or is a space.
const first_untried_char = 0x20000

// Its capital is I, whose small letter is i. So IŞIK and Işık are two names.
const dotless_i = 'ı'

fn tried_chars() -> List<Char> {
  List.filled_by(first_untried_char, code => u32(code)).filter_map(code => Char.of(code))
}

fn retypings(name: Str) -> List<Text> {
  [
    unicode.upper(name),
    unicode.lower(name),
    unicode.nfd(name),
    unicode.nfc(name),
    " \u{a0}{name}\r\n\u{3000}",
  ]
}

test "case, accents and spaces at its ends don't make another name, in any script" {
  split = tried_chars().filter(char => {
    name = "a{char}b"
    retypings(name).any(retyped => key(retyped) != key(name))
  })

  expect split == [dotless_i]
}

test "no character inside a name is ignored" {
  expect tried_chars().filter(char => key("a{char}b") == key("ab")) == []
}

test "names that are nearly alike have their own rivers" {
  (one, other) = each(
    ("René", "Rene"),
    ("Ẹ́bùn", "Ẹ̀bùn"),
    ("Anne-Marie", "Anne Marie"),
    ("Ɛsi", "Esi"),
    ("IŞIK", "Işık"),
    ("Ama", "Amma"),
    ("{"Nana ".repeat(99)}Ama", "{"Nana ".repeat(99)}Esi"),
  )

  expect River.named(one, 0) != River.named(other, 0)
}

test "a family is the same however its names are typed, ordered or repeated" (seed: Int) {
  names: List<Text> = ["Zoë", "Émile", "Ɛsi", "Straße", "Οδυσσεύς", "Иван", "Ama"]
  once = sea.family(names, seed)
  expect once.size == names.size
  expect sea.family(names.reversed().flat_map(name => retypings(name)), seed) == once
}
