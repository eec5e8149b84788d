// Draws the sea tile, a cloth of waves that joins its own copies without a seam.
import random
import ./crackle { crack }
import ./drawing { Drawing, Extent, Panel, Picture }
import ./dyes { indigo, pale_blue }
import ./geometry { Placement, point }
import ./grid { Grid }
import ./river { River, family }
import ./seating { guest_in_tile }
import ./tile_size { TileSize, usual_side }
import ./wave { guest_wave, plain_wave }

const cracks_in_usual_tile = 64

// Each crack is drawn in the neighboring tiles too, since it may run over an edge.
fn add_crackle(edit sea: Drawing, size: TileSize, seed: Int) {
  (corner, usual) = (point(F64(size.width), F64(size.height)), F64(usual_side))
  cracks = (cracks_in_usual_tile * size.width * size.height).ceil_div(usual_side * usual_side)
  var rng = random.new(seed)
  for _ in 0..cracks {
    start = point(rng.float(), rng.float()) * corner
    ink = if rng.chance(0.5) { indigo.faded(0.6) } else { pale_blue.faded(0.45) }
    for vein in crack(edit rng, start, usual / 4.0) {
      for neighbor in 0..9 {
        shift = point(F64(neighbor % 3 - 1), F64(neighbor / 3 - 1)) * corner

        // Most of a large tile's copies are far outside it, and would only swell its file.
        from = start + shift
        if -usual <= from.x <= corner.x + usual and -usual <= from.y <= corner.y + usual {
          sea.line(vein.map(at => at + shift), ink, 0.9)
        }
      }
    }
  }
}

// Whole waves have to fit both ways for tiles to join, so they're only round at some sizes.
fn tile_drawing(guests: [River], seed: Int, size: TileSize) -> Drawing {
  grid = Grid.new(guests.size, size)
  radii = point(F64(size.width) / F64(2 * grid.columns), F64(size.height) / F64(2 * grid.rows))
  scale = min(radii.x, radii.y)
  stretch = point(radii.x / scale, radii.y / scale)
  plain = plain_wave(stretch)
  var sea = Drawing {}
  for row in -1..=grid.rows {
    for column in -1..=grid.columns {
      at = point(F64(2 * column), F64(2 * row)) * radii
      sea.place(plain, Placement { at, scale })
    }

    for column in -1..=grid.columns {
      at = point(F64(2 * column + 1), F64(2 * row + 1)) * radii
      guest = guests[guest_in_tile(grid, column, row)]
      sea.place(guest_wave(guest, stretch: stretch), Placement { at, scale })
    }
  }

  add_crackle(edit sea, size, seed)
  sea
}

pub fn tile(names: [Text], seed: Int, size: TileSize = TileSize {}) -> Picture uses nothing {
  require names.size > 0
  claim result.extent.width == size.width and result.extent.height == size.height
  claim result.panels.size == 1 and result.panels[0].extent == result.extent

  extent = Extent { width: size.width, height: size.height }
  panel = Panel { extent, frames: [tile_drawing(family(names, seed), seed, size)] }
  Picture { title: "The sea", extent, panels: [panel] }
}
