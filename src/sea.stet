// The sea is a cloth of overlapping waves, like fish scales. Every other row carries motifs.
import math { pi }
import random
import ./crackle { crack }
import ./drawing { Color, Drawing, Extent, Panel, Picture }
import ./dyes { cream, deep_blue, indigo, mid_blue, pale_blue }
import ./geometry { Placement, Point, heading, oval, point, whole }
import ./grid { Grid }
import ./motifs { dot }
import ./naming
import ./river { River }
import ./seating { guest_in_tile, whole_row_guest }
import ./tile_size { TileSize, usual_side }

const middle = point(0.0, 0.0)

// A wave's `stretch` is how many times wider and taller it is than this one, and is 1 or more.
const round = point(1.0, 1.0)

// Paints one of a wave's bands, over the larger ones.
fn add_band(edit wave: Drawing, radius: F64, stretch: Point, dye: Color) {
  if stretch == round {
    dot(edit wave, middle, radius, dye)
  } else {
    wave.fill(oval(middle, radius * stretch.x, radius * stretch.y, 64), dye)
  }
}

// A round wave is a disc of radius 1, whose lower corners the next row covers.
fn blank_wave(stretch: Point) -> Drawing {
  var wave = Drawing {}
  add_band(edit wave, 1.0, stretch, indigo)

  // Three later waves meet at its foot, where the smoothed edges of ovals would leave a pinhole.
  if stretch != round { dot(edit wave, point(0.0, stretch.y), 0.25, indigo) }
  wave
}

fn plain_wave(stretch: Point = round) -> Drawing {
  var wave = blank_wave(stretch)
  for (radius, dye) in [(0.95, pale_blue), (0.87, mid_blue), (0.62, indigo), (0.57, deep_blue)] {
    add_band(edit wave, radius, stretch, dye)
  }

  for index in 0..11 {
    dot(edit wave, heading(-pi * F64(index) / 10.0) * 0.745 * stretch, 0.04, cream)
  }

  for radius in [0.42, 0.24] {
    wave.line(oval(middle, radius * stretch.x, radius * stretch.y, 32), mid_blue, 0.06)
  }

  dot(edit wave, middle, 0.08, pale_blue)
  wave
}

// The emblem is turned back by the angle at which the wave will be placed, so that it stays
// upright. It moves with a stretch, but keeps its shape.
fn guest_wave(guest: River, angle: F64 = 0.0, stretch: Point = round) -> Drawing {
  var wave = blank_wave(stretch)
  for (radius, dye) in [(0.95, cream), (0.89, indigo), (0.85, guest.palette.ground)] {
    add_band(edit wave, radius, stretch, dye)
  }

  for side in [-1.0, 1.0] {
    dot(edit wave, point(0.66 * side, -0.2) * stretch, 0.06, indigo)
  }

  dot(edit wave, point(0.0, 0.42) * stretch, 0.06, indigo)
  at = point(0.0, -0.26) * stretch
  wave.place(guest.emblem(), Placement { at, scale: 0.53, angle: -angle })
  wave
}

// Returns one river for each different name, in an order that doesn't depend on who came first.
pub fn family(names: [Text], seed: Int) -> List<River> {
  claim result.size <= names.size and result.is_empty() == names.is_empty()

  // Nobody is dropped along with the repeats, and nobody else gets in.
  claim every name in names {
    any guest in result { identical(guest, River.named(name, seed)) }
  }

  claim every guest in result {
    any name in names { identical(guest, River.named(name, seed)) }
  }

  var sorted = names.sorted_by(name => naming.key(name))
  sorted.dedup_by(name => naming.key(name))
  prove every name in sorted { names.has(name) }  // This keeps the proof's search short.
  sorted.map(name => River.named(name, seed))
}

const cracks_in_usual_tile = 64

// Each crack is drawn in the neighboring tiles too, since it may run over an edge.
fn add_crackle(edit sea: Drawing, size: TileSize, seed: Int) {
  (corner, usual) = (point(F64(size.width), F64(size.height)), F64(usual_side))
  cracks = (cracks_in_usual_tile * size.width * size.height).ceil_div(usual_side * usual_side)
  var rng = random.new(seed)
  for _ in 0..cracks {
    start = point(rng.float(), rng.float()) * corner
    ink = if rng.chance(0.5) { indigo.faded(0.6) } else { pale_blue.faded(0.45) }
    for vein in crack(edit rng, start, usual / 4.0) {
      for neighbor in 0..9 {
        shift = point(F64(neighbor % 3 - 1), F64(neighbor / 3 - 1)) * corner

        // Most of a large tile's copies are far outside it, and would only swell its file.
        from = start + shift
        if -usual <= from.x <= corner.x + usual and -usual <= from.y <= corner.y + usual {
          sea.line(vein.map(at => at + shift), ink, 0.9)
        }
      }
    }
  }
}

// Whole waves have to fit both ways for tiles to join, so they're only round at some sizes.
fn tile_drawing(guests: [River], seed: Int, size: TileSize) -> Drawing {
  grid = Grid.new(guests.size, size)
  radii = point(F64(size.width) / F64(2 * grid.columns), F64(size.height) / F64(2 * grid.rows))
  scale = min(radii.x, radii.y)
  stretch = point(radii.x / scale, radii.y / scale)
  plain = plain_wave(stretch)
  var sea = Drawing {}
  for row in -1..=grid.rows {
    for column in -1..=grid.columns {
      at = point(F64(2 * column), F64(2 * row)) * radii
      sea.place(plain, Placement { at, scale })
    }

    for column in -1..=grid.columns {
      at = point(F64(2 * column + 1), F64(2 * row + 1)) * radii
      guest = guests[guest_in_tile(grid, column, row)]
      sea.place(guest_wave(guest, stretch: stretch), Placement { at, scale })
    }
  }

  add_crackle(edit sea, size, seed)
  sea
}

pub const shore_wave_width = 72

// A shore's waves roll to the left.
const shore_angle = -pi / 2.0

// Draws one wave of a shore round the origin. It's plain if there's no guest.
pub fn shore_wave(guest: River?) -> Drawing {
  unit = guest.map(river => guest_wave(river, shore_angle)) else plain_wave()
  var wave = Drawing {}
  wave.place(unit, Placement { at: middle, scale: F64(shore_wave_width) / 2.0, angle: shore_angle })
  wave
}

// Draws the same waves as a sea that fills `extent` to the right of `edge`, with its waves rolling
// toward the rivers. A wave only carries a motif if `is_dyed` says so of its center.
pub fn shore(guests: [River], extent: Extent, edge: F64, is_dyed: fn(Point) -> Bool) -> Drawing {
  // One row has a whole wave for each guest, so nobody's seat is cut off.
  proved require 0 < guests.size <= extent.height / shore_wave_width

  (radius, angle) = (F64(shore_wave_width) / 2.0, shore_angle)
  plain = plain_wave()
  var sea = Drawing {}
  for rank in 0..=whole((F64(extent.width) - edge) / radius) {
    for place in 0..=extent.height / shore_wave_width {
      at = point(edge + F64(rank + 1) * radius, F64(2 * place + rank % 2) * radius)
      placement = Placement { at, scale: radius, angle }
      if rank % 2 == 1 and is_dyed(at) {
        guest = guests[whole_row_guest(guests.size, place, rank / 2)]
        sea.place(guest_wave(guest, angle), placement)
      } else {
        sea.place(plain, placement)
      }
    }
  }

  sea
}

pub fn tile(names: [Text], seed: Int, size: TileSize = TileSize {}) -> Picture uses nothing {
  require names.size > 0
  claim result.extent.width == size.width and result.extent.height == size.height
  claim result.panels.size == 1 and result.panels[0].extent == result.extent

  extent = Extent { width: size.width, height: size.height }
  panel = Panel { extent, frames: [tile_drawing(family(names, seed), seed, size)] }
  Picture { title: "The sea", extent, panels: [panel] }
}
