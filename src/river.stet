// Turns a name and a seed into a river. Everything that's left to chance is chosen here.
import random { Rng }
import sha256
import ./cloth { Cloth, Trim }
import ./drawing { Drawing }
import ./dyes { Palette }
import ./face { Crown, Habit }
import ./figure { Depth, Figure, Girth, Lean }
import ./motifs { Motif, Petals }
import ./naming

pub data River {
  palette: Palette,
  motif: Motif,
  petals: Petals,
  trim: Trim,
  crackle_seed: u64,
  figure: Figure,
  crown: Crown,
  habit: Habit,
}

fn pick<T: Copy>(edit rng: Rng, choices: [T]) -> T { choices[rng.below(choices.size)] }

// The order of these choices is part of every river, so add a new one at the end.
pub fn River.named(name: Str, seed: Int) -> River uses nothing {
  var rng = random.new(sha256.sha256("{seed} {naming.key(name)}").load_le64(0))
  River {
    palette: Palette.pick(edit rng),
    motif: pick(edit rng, Motif.all),
    petals: rng.between(5, 8),
    trim: pick(edit rng, Trim.all),
    crackle_seed: rng.next(),
    figure: Figure {
      girth: pick(edit rng, Girth.all),
      depth: pick(edit rng, Depth.all),
      lean: pick(edit rng, Lean.all),
    },
    crown: pick(edit rng, Crown.all),
    habit: pick(edit rng, Habit.all),
  }
}

// Returns one river for each different name, in an order that doesn't depend on who came first.
pub fn family(names: [Text], seed: Int) -> List<River> {
  claim result.size <= names.size and result.is_empty() == names.is_empty()

  // Nobody is dropped along with the repeats, and nobody else gets in.
  claim every name in names {
    any guest in result { identical(guest, River.named(name, seed)) }
  }

  claim every guest in result {
    any name in names { identical(guest, River.named(name, seed)) }
  }

  var sorted = names.sorted_by(name => naming.key(name))
  sorted.dedup_by(name => naming.key(name))
  prove every name in sorted { names.has(name) }  // This keeps the proof's search short.
  sorted.map(name => River.named(name, seed))
}

// The river that this one nods ahead. It has the same dyes in other places, so it never looks the
// same.
pub fn River.stranger(self) -> River {
  palette = Palette { ground: @palette.bold, bold: @palette.bright, bright: @palette.ground }
  River { ..River.named("stranger {@crackle_seed}", 0), palette }
}

pub fn River.emblem(self) -> Drawing { @motif.emblem(@palette, @petals) }

pub fn River.cloth(self) -> Cloth { Cloth.new(@palette, @emblem(), @trim, @crackle_seed) }

expect River.named("Zoë", 0) == River.named(" ZOE\u{308} ", 0)
expect River.named("Ama", 0) != River.named("Ama", 1)
expect River.named("Ama", 0) != River.named("Kofi", 0)
expect River.named("1 Ama", 2) != River.named("Ama", 21)

test "a river that someone already has doesn't change" {
  expect River.named("Ama", 0) == River {
    palette: Palette {
      ground: drawing.color(0xf26b1d),
      bold: drawing.color(0x2569d8),
      bright: drawing.color(0xfce138),
    },
    motif: :lozenge,
    petals: 8,
    trim: :beads,
    crackle_seed: 11353059947379576112,
    figure: Figure { girth: :stout, depth: :shallow, lean: :forward },
    crown: :boat,
    habit: :snoring,
  }
}
