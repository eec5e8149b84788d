// Puts a procession's rivers and its sea together, as a moving picture or as one frame of it.
import ./bay
import ./drawing { Cutout, Extent, Offset, Picture }
import ./dyes { cotton }
import ./figure { cell }
import ./parts { Part, beach_width }
import ./river { River }
import ./sprite
import ./timetable { Action, Step, Timetable, frames_per_step }

const most_in_view = 4

// This leaves room above the lane for a river to come past.
const lane_top = 144

// What a river does in a step, and the place whose cell it's drawn from.
data Role { part: Part, place: Size }

// `index` is where the river is in the step's queue.
fn role(action: Action, index: Size) -> Role {
  match action {
    :nod if index <= 1 => Role { part: if index == 0 { :nod } else { :pass }, place: index }
    :enter(place) if index == place => {
      Role { part: if place == 0 { :enter } else { :enter_ahead }, place }
    }
    :move_up(gap) if index >= gap => Role { part: :shuffle, place: index + 1 }
    else => Role { part: :wait, place: index }
  }
}

// The next in line shuffles in from the left.
fn Role.is_in_view(self) -> Bool {
  @place < most_in_view or (@place == most_in_view and @part is :shuffle)
}

// Returns a guest's drawings in these frames. Each is drawn once, however often the river waits or
// shuffles, which is what keeps the file small.
fn cutouts_of(
  steps: [Step],
  guest: Size,
  river: River,
  lane_width: Size,
  frames: [Size],
) -> List<Cutout> {
  var cutouts = Map<(Part, Size), Cutout>()
  for turn, frame in frames {
    step = steps.get(frame / frames_per_step) else continue  // No river is left in the last frame.
    now = role(step.action, step.queue.find(guest) else continue)
    if not now.is_in_view() { continue }

    time = frame % frames_per_step
    (part, index) = (now.part, time % now.part.frames)
    edit cutout = cutouts.get_or_insert_by((part, index), () => Cutout {
      drawing: sprite.frame_of_part(river, part, index),
      track: List.filled(frames.size, none),
    })

    left = lane_width - (now.place + 1) * cell.width
    cutout.track[turn] = Offset { x: left + part.slide(time), y: lane_top }
  }

  cutouts.values()
}

fn film(timetable: Timetable, rivers: [River], frames: [Size]) -> Picture {
  lane_width = min(rivers.size, most_in_view) * cell.width
  shore = lane_width + beach_width
  waves = bay.waves(timetable.steps, rivers, shore, frames)
  var cutouts = waves.shallow
  for guest, river in rivers {
    cutouts.append(cutouts_of(timetable.steps, guest, river, lane_width, frames))
  }

  cutouts.append(waves.deep)
  extent = Extent { width: shore + bay.extent.width, height: bay.extent.height }
  Picture { title: timetable.names.join(", "), extent, backdrop: cotton, cutouts }
}

// Draws one frame as a still, or the whole moving picture if there's none.
pub fn picture(timetable: Timetable, seed: Int, frame: Size?) -> Picture uses nothing {
  require if frame is some(only) { only <= timetable.last_frame() }

  frames: List<Size> = match frame {
    some(only) => [only]
    none => List.filled_by(timetable.last_frame() + 1, index => index)
  }

  film(timetable, timetable.names.map(name => River.named(name, seed)), frames)
}
