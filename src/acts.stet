// What a river does, frame by frame. Time is counted in frames from the start of an act.
import ./course { Course }
import ./face { Expression }
import ./figure { Figure }
import ./geometry { Placement, ease, mix, on_bow, point, ramp, swell }

pub table Act | frames: Size {
  wait        | 32
}

// As `packed` goes from 0 to 1, a lake gets its handle and its tag.
pub data Lake { placement: Placement, packed: F64 = 1.0 }

pub data Pose {
  course: Course,
  expression: Expression,
  lake: Lake?,
  doze: F64 = 0.0,  // how far through a doze it is, from 0 to 1
  pinch: F64 = 0.0,
  has_shed: Bool = false,  // whether a lake has left the river since the act began
}

const luggage = Placement { at: point(308.0, 230.0), scale: 0.72 }

// The last frame in which the deep bend is still part of the river.
const pinch_time = 20.0

// The water comes steadily, so bends hardly ease. A quick middle would make the pattern flicker.
fn steadily(start: F64, end: F64, time: F64) -> F64 {
  mix(ramp(start, end, time), ease(start, end, time), 0.25)
}

// It yawns and dozes off, wakes when the lake parts, and watches the lake into its place.
fn waiting_face(time: F64) -> Expression {
  Expression {
    lids: 0.5
      - 0.5 * ease(1.0, 4.0, time)
      + 0.9 * ease(18.0, 21.0, time)
      - 0.4 * ease(25.0, 32.0, time),
    gaze: 0.4 - 1.4 * (ease(10.0, 18.0, time) - ease(23.0, 30.0, time)),
    yawn: swell(1.0, 9.0, time) + 0.45 * swell(19.0, 24.0, time),
    smile: 0.4 + 0.5 * swell(24.0, 32.0, time),
    tilt: -0.2 * swell(0.0, 10.0, time) + 0.2 * swell(7.0, 22.0, time),
  }
}

fn gathering(figure: Figure, time: F64) -> Pose {
  // The last lake soaks away before the next one needs its place.
  left = 1.0 - ease(7.0, 17.0, time)
  placement = Placement {
    at: luggage.at + point(0.0, 36.0 * (1.0 - left)),
    scale: luggage.scale * left,
  }

  Pose {
    course: figure.resting().toward(figure.gathered(), steadily(0.0, pinch_time, time)),
    expression: waiting_face(time),
    doze: ramp(6.0, pinch_time, time),
    lake: if left > 0.1 { Lake { placement } } else { none },
    pinch: ease(pinch_time - 4.0, pinch_time, time),
  }
}

fn setting_down(figure: Figure, time: F64) -> Pose {
  carried = ease(pinch_time - 0.5, 29.0, time)
  placement = Placement {
    at: on_bow(figure.lake_center(), point(190.0, 235.0), luggage.at, carried),
    scale: mix(1.0, luggage.scale, ease(pinch_time, 26.0, time)),
    angle: 0.22 * swell(22.0, 29.0, time) - 0.1 * swell(28.0, 32.0, time),
  }

  Pose {
    course: figure.cut_off().toward(figure.resting(), steadily(pinch_time + 0.5, 32.0, time)),
    expression: waiting_face(time),
    lake: Lake { placement, packed: ease(23.0, 27.0, time) },
    has_shed: true,
  }
}

// The frame after an act's last one is where it would go next, which for a loop is its first.
pub fn Act.pose(self, figure: Figure, frame: Size) -> Pose {
  require frame <= @frames

  time = F64(frame)
  match self {
    :wait => if time <= pinch_time { gathering(figure, time) } else { setting_down(figure, time) }
  }
}
