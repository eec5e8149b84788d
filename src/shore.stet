// A shore is a sea that's seen beside the land, as in a sheet, a queue or a procession. Its waves
// stand in upright ranks, and every other rank is a row of seats for motifs.
import math { pi }
import ./drawing { Drawing, Extent, Offset }
import ./geometry { Placement, Point, point, whole }
import ./river { River }
import ./seating { whole_row_guest }
import ./wave { guest_wave, plain_wave }

pub const shore_wave_width = 72
pub const radius = shore_wave_width / 2

// Where a wave stands. Ranks count from the land, and `center` is measured from the top of the
// sea's edge. A seat is a column, which counts down its rank, and a row.
pub data Spot { rank: Size, center: Offset, seat: (Size, Size)? }

// Lays out a shore's waves in the order that they're drawn. Each rank stands half a wave beyond the
// one before, and a row of seats is half a wave lower, so that it covers the gaps.
pub fn layout(ranks: Int, height: Size) -> List<Spot> {
  var spots = List<Spot>()
  for rank in 0..ranks {
    for place in 0..=height / shore_wave_width {
      center = Offset { x: (rank + 1) * radius, y: (2 * place + rank % 2) * radius }
      spots.push(Spot { rank, center, seat: if rank % 2 == 1 { (place, rank / 2) } else { none } })
    }
  }

  spots
}

// A shore's waves roll to the left, toward the rivers.
const angle = -pi / 2.0

// Draws one wave of a shore round the origin. It's plain if there's no guest.
pub fn shore_wave(guest: River?) -> Drawing {
  unit = guest.map(river => guest_wave(river, angle)) else plain_wave()
  var wave = Drawing {}
  wave.place(unit, Placement { at: point(0.0, 0.0), scale: F64(radius), angle })
  wave
}

// Draws a sea that fills `extent` to the right of `edge`. A seat only carries its motif if
// `is_dyed` says so of its center.
pub fn draw(guests: [River], extent: Extent, edge: F64, is_dyed: fn(Point) -> Bool) -> Drawing {
  // One row has a whole wave for each guest, so nobody's seat is cut off.
  proved require 0 < guests.size <= extent.height / shore_wave_width

  (plain, dyed) = (shore_wave(none), guests.map(guest => shore_wave(guest)))
  ranks = whole((F64(extent.width) - edge) / F64(radius)) + 1
  var sea = Drawing {}
  for spot in layout(ranks, extent.height) {
    at = point(edge + F64(spot.center.x), F64(spot.center.y))
    if spot.seat is some((column, row)) and is_dyed(at) {
      sea.place(dyed[whole_row_guest(guests.size, column, row)], Placement { at })
    } else {
      sea.place(plain, Placement { at })
    }
  }

  sea
}
