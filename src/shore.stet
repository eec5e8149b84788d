// A shore is a sea that's seen beside the land, as in a sheet, a queue or a procession.
import math { pi }
import ./drawing { Drawing, Extent }
import ./geometry { Placement, Point, point, whole }
import ./river { River }
import ./seating { whole_row_guest }
import ./wave { guest_wave, plain_wave }

pub const shore_wave_width = 72

// A shore's waves roll to the left.
const shore_angle = -pi / 2.0

// Draws one wave of a shore round the origin. It's plain if there's no guest.
pub fn shore_wave(guest: River?) -> Drawing {
  unit = guest.map(river => guest_wave(river, shore_angle)) else plain_wave()
  var wave = Drawing {}
  wave.place(unit, Placement {
    at: point(0.0, 0.0),
    scale: F64(shore_wave_width) / 2.0,
    angle: shore_angle,
  })

  wave
}

// Draws a sea that fills `extent` to the right of `edge`, with its waves rolling
// toward the rivers. A wave only carries a motif if `is_dyed` says so of its center.
pub fn draw(guests: [River], extent: Extent, edge: F64, is_dyed: fn(Point) -> Bool) -> Drawing {
  // One row has a whole wave for each guest, so nobody's seat is cut off.
  proved require 0 < guests.size <= extent.height / shore_wave_width

  (radius, angle) = (F64(shore_wave_width) / 2.0, shore_angle)
  plain = plain_wave()
  var sea = Drawing {}
  for rank in 0..=whole((F64(extent.width) - edge) / radius) {
    for place in 0..=extent.height / shore_wave_width {
      at = point(edge + F64(rank + 1) * radius, F64(2 * place + rank % 2) * radius)
      placement = Placement { at, scale: radius, angle }
      if rank % 2 == 1 and is_dyed(at) {
        guest = guests[whole_row_guest(guests.size, place, rank / 2)]
        sea.place(guest_wave(guest, angle), placement)
      } else {
        sea.place(plain, placement)
      }
    }
  }

  sea
}
