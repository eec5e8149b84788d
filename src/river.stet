// Turns a name and a seed into a river. Everything that's left to chance is chosen here.
import random { Rng }
import sha256
import unicode
import ./cloth { Cloth, Trim }
import ./drawing { Drawing }
import ./dyes { Palette }
import ./face { Crown, Habit }
import ./figure { Depth, Figure, Girth, Lean }
import ./invisible
import ./motifs { Motif, Petals }

pub data River {
  palette: Palette,
  motif: Motif,
  petals: Petals,
  trim: Trim,
  crackle_seed: u64,
  figure: Figure,
  crown: Crown,
  habit: Habit,
}

// Phones and word processors put these for a plain apostrophe or space. Any change here changes
// rivers.
fn plain_char(char: Char) -> Char {
  match char {
    '\u{2018}' | '\u{2019}' => '\''
    '\u{a0}' | '\u{202f}' => ' '
    else => char
  }
}

fn plain_spelling(name: Str) -> Text {
  claim if name.char_list().all(char => plain_char(char) == char) { result == name }

  plain = Text.from_chars(name.char_list().map(char => plain_char(char)))
  proof unicode.utf8_round_trips_text(plain)
  plain
}

// Names that differ only in invisible marks, in those look-alikes, in case, in spaces at their ends
// or in how an accent was typed are the same. The marks go first, since one can shield a space or
// detach an accent.
pub fn key(name: Str) -> Text {
  // People's rivers were made from this key, so a name without marks or look-alikes has to keep it.
  claim if not name.char_list().any(char => {
    invisible.is_ignored(char) or char is '\u{2018}' | '\u{2019}' | '\u{a0}' | '\u{202f}'
  }) {
    result == unicode.name_key(name)
  }

  unicode.name_key(plain_spelling(invisible.strip(name)))
}

fn pick<T: Copy>(edit rng: Rng, choices: [T]) -> T { choices[rng.below(choices.size)] }

// The order of these choices is part of every river, so add a new one at the end.
pub fn River.named(name: Str, seed: Int) -> River uses nothing {
  var rng = random.new(sha256.sha256("{seed} {key(name)}").load_le64(0))
  River {
    palette: Palette.pick(edit rng),
    motif: pick(edit rng, Motif.all),
    petals: rng.between(5, 8),
    trim: pick(edit rng, Trim.all),
    crackle_seed: rng.next(),
    figure: Figure {
      girth: pick(edit rng, Girth.all),
      depth: pick(edit rng, Depth.all),
      lean: pick(edit rng, Lean.all),
    },
    crown: pick(edit rng, Crown.all),
    habit: pick(edit rng, Habit.all),
  }
}

// How a name was typed makes no difference to its river.
pub proof fn one_name_has_one_river(name: Str, retyped: Str, seed: Int) {
  require key(name) == key(retyped)
  claim identical(River.named(name, seed), River.named(retyped, seed))
}

// Adding an invisible mark anywhere in a name leaves its river the same.
pub proof fn a_mark_changes_no_river(name: Str, pasted: Str, at: Size, mark: Char, seed: Int) {
  require invisible.is_ignored(mark), at <= name.char_list().size
  require pasted.char_list() == name.char_list()[..at] + [mark] + name.char_list()[at..]
  claim identical(River.named(pasted, seed), River.named(name, seed))
}

// Putting a curly apostrophe or a no-break space for a plain one leaves a name's river the same.
pub proof fn a_look_alike_changes_no_river(
  name: Str,
  pasted: Str,
  at: Size,
  char: Char,
  seed: Int,
) {
  require at < name.char_list().size
  require (name.char_list()[at], char) is ('\'', '\u{2018}' | '\u{2019}')
    | (' ', '\u{a0}' | '\u{202f}')
  require pasted.char_list() == name.char_list()[..at] + [char] + name.char_list()[at + 1..]
  claim identical(River.named(pasted, seed), River.named(name, seed))

  spec chars = name.char_list()
  prove chars == chars[..at] + [chars[at]] + chars[at + 1..]
  spec before = chars[..at].filter(c => not invisible.is_ignored(c))
  spec after = chars[at + 1..].filter(c => not invisible.is_ignored(c))
  prove invisible.strip(name).char_list() == before + [chars[at]] + after
  prove invisible.strip(pasted).char_list() == before + [char] + after
  prove invisible.strip(name).char_list().map(c => plain_char(c))
    == invisible.strip(pasted).char_list().map(c => plain_char(c))
  prove plain_spelling(invisible.strip(name)) == plain_spelling(invisible.strip(pasted))
}

// The river that this one nods ahead. It has the same dyes in other places, so it never looks the
// same.
pub fn River.stranger(self) -> River {
  palette = Palette { ground: @palette.bold, bold: @palette.bright, bright: @palette.ground }
  River { ..River.named("stranger {@crackle_seed}", 0), palette }
}

pub fn River.emblem(self) -> Drawing { @motif.emblem(@palette, @petals) }

pub fn River.cloth(self) -> Cloth { Cloth.new(@palette, @emblem(), @trim, @crackle_seed) }

expect River.named("Zoë", 0) == River.named(" ZOE\u{308} ", 0)
expect River.named("Ama", 0) != River.named("Ama", 1)
expect River.named("Ama", 0) != River.named("Kofi", 0)
expect River.named("1 Ama", 2) != River.named("Ama", 21)

test "a river that someone already has doesn't change" {
  expect River.named("Ama", 0) == River {
    palette: Palette {
      ground: drawing.color(0xf26b1d),
      bold: drawing.color(0x2569d8),
      bright: drawing.color(0xfce138),
    },
    motif: :lozenge,
    petals: 8,
    trim: :beads,
    crackle_seed: 11353059947379576112,
    figure: Figure { girth: :stout, depth: :shallow, lean: :forward },
    crown: :boat,
    habit: :snoring,
  }
}
