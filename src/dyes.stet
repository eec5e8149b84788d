// The colors of the cloth.
import random { Rng }
import ./drawing { Color, color }

// Every cloth is outlined in indigo, and is cream where the wax kept all dye out.
pub const indigo = color(0x1a1a52)
pub const cream = color(0xfff6df)

// The unbleached cotton that the rivers lie on.
pub const cotton = color(0xf4e9d0)

// Plain water is the same blue for everyone.
pub const deep_blue = color(0x22307f)
pub const mid_blue = color(0x2f5cb8)
pub const pale_blue = color(0x8fc6ea)

pub data Palette { ground: Color, bold: Color, bright: Color }

// Dyes that look good together, whichever of them is the ground.
const trios: [[u32; 3]; 12] = [
  [0xf7b219, 0xd7263d, 0x0b9a8d],  // marigold, crimson, teal
  [0xf26b1d, 0x2569d8, 0xfce138],  // orange, cobalt, lemon
  [0xd81e78, 0xb4d836, 0x4cc3e8],  // magenta, lime, sky
  [0x11985a, 0xffc61a, 0xee4023],  // emerald, gold, vermilion
  [0x19bfc4, 0xff6b57, 0xfce138],  // turquoise, coral, lemon
  [0x8446c0, 0xf7b219, 0x6fddb0],  // violet, marigold, mint
  [0xff9ab8, 0x11985a, 0xffc61a],  // pink, emerald, gold
  [0x4cc3e8, 0xee4023, 0xffd95a],  // sky, vermilion, maize
  [0xa82140, 0xeda33b, 0x19bfc4],  // oxblood, ochre, turquoise
  [0x2569d8, 0xff9ab8, 0xffc61a],  // cobalt, pink, gold
  [0xb4d836, 0x8446c0, 0xf26b1d],  // lime, violet, orange
  [0xd81e78, 0xff9d1c, 0x0b9a8d],  // magenta, tangerine, teal
]

pub fn Palette.pick(edit rng: Rng) -> Palette {
  var trio = trios[rng.below(trios.size)]
  rng.shuffle(edit trio)
  Palette { ground: color(trio[0]), bold: color(trio[1]), bright: color(trio[2]) }
}
