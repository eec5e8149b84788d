// The shore that a procession goes into. Each seat is one guest's from the start, and is plain
// until they go in.
import ./drawing { Cutout, Extent, Offset }
import ./river { River }
import ./seating { sliding_guest }
import ./shore { layout, radius, shore_wave, shore_wave_width }
import ./timetable { Step, frames_per_step, most_guests }

// There are this many rows of seats, with this many in each.
const side = 6

const ranks = 2 * side + 1

// No seat is cut off by an edge.
pub const extent = Extent { width: ranks * radius, height: side * shore_wave_width }

// A river rides over these first ranks, and slips under the rest.
const shallow_ranks = 2

// How far into the sea a river has to be for the waves to cover it.
pub const covers_from = (shallow_ranks + 1) * radius

type Seat = Int where 0 <= it < side * side

fn owner(guests: Size, seat: Seat) -> Size { sliding_guest(guests, side, seat % side, seat / side) }

// Everyone has a seat beyond the first row, which is the only one that a river can cover.
claim every guests in 1..=most_guests {
  every guest in 0..guests {
    any seat in side..side * side { owner(guests, seat) == guest }
  }
}

// By this frame of its step, an entering river's head is in the water.
const first_dye_time = 11

// Returns the first frame in which a seat shows its guest's motif.
fn dyed_from(steps: [Step], guest: Size, seat: Seat) -> Size {
  // That's after the guest has begun to go in, and before that step is over.
  claim steps[result / frames_per_step].enters(guest) and result % frames_per_step > 0

  step = steps.find_where(step => step.enters(guest)) else panic("everyone goes in")

  // The motif spreads from the river's mouth, which is higher up for one that has come past.
  mouth = if steps[step].action == :enter(0) { 4 } else { 1 }
  step * frames_per_step + first_dye_time + 2 * (seat / side + (seat % side - mouth).abs())
}

// The waves that go under the rivers, and those that go over them.
pub data Waves { shallow: List<Cutout> = [], deep: List<Cutout> = [] }

// Returns the waves in these frames, for a sea that starts at `left`. There's a river for each
// guest.
pub fn waves(steps: [Step], rivers: [River], left: Size, frames: [Size]) -> Waves {
  plain = shore_wave(none)
  var layers = Waves {}
  for spot in layout(ranks, extent.height) {
    // Each row's last seat is wholly below the picture, so it's nobody's. Other shores draw it,
    // since leaving it out would change their bytes.
    if spot.center.y > extent.height { continue }

    edit layer = if spot.rank < shallow_ranks { layers.shallow } else { layers.deep }
    at = Offset { x: left + spot.center.x, y: spot.center.y }
    some((column, row)) = spot.seat else {
      layer.push(Cutout { drawing: plain, track: frames.map(_ => some(at)) })
      continue
    }

    seat = row * side + column
    guest = owner(rivers.size, seat)
    dyed = dyed_from(steps, guest, seat)
    before = frames.map(frame => if frame < dyed { some(at) } else { none })
    after = frames.map(frame => if frame < dyed { none } else { some(at) })
    layer.push(Cutout { drawing: plain, track: before })
    layer.push(Cutout { drawing: shore_wave(rivers[guest]), track: after })
  }

  layers
}
