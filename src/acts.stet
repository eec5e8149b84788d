// What a river does, frame by frame. Time is counted in frames from the start of an act.
import ./course { Course }
import ./current { Drift }
import ./face { Expression }
import ./figure { Figure }
import ./geometry { Placement, ease, mix, on_bow, point, ramp, swell }

// A shuffling river's tail slides back in its cell, so its current has to be quicker to outrun
// that.
pub table Act | frames: Size | drift: Drift | loops: Bool {
  wait        | 32           | 50           | true
  shuffle     | 16           | 90           | true
  nod         | 24           | 50           | true
  enter       | 16           | 90           | false
}

// As `packed` goes from 0 to 1, a lake gets its handle and its tag.
pub data Lake { placement: Placement, packed: F64 = 1.0 }

// Where the sea begins, and how far from the head the river's motif has spread through it.
pub data Tide { edge: F64, dyed_within: F64 }

pub data Pose {
  course: Course,
  expression: Expression,
  lake: Lake?,
  doze: F64 = 0.0,  // how far through a doze it is, from 0 to 1
  pinch: F64 = 0.0,
  flare: F64 = 0.0,
  tide: Tide? = none,
  stride: F64 = 0.0,       // how far through a step forward it is, from 0 to 1
  passer: F64? = none,     // where the head of a river that's going by has got to
  has_shed: Bool = false,  // whether a lake has left the river since the act began
}

const luggage = Placement { at: point(308.0, 230.0), scale: 0.72 }

// The last frame in which the deep bend is still part of the river.
const pinch_time = 20.0

// The water comes steadily, so bends hardly ease. A quick middle would make the pattern flicker.
fn steadily(start: F64, end: F64, time: F64) -> F64 {
  mix(ramp(start, end, time), ease(start, end, time), 0.25)
}

// It yawns and dozes off, wakes when the lake parts, and watches the lake into its place.
fn waiting_face(time: F64) -> Expression {
  Expression {
    lids: 0.5
      - 0.5 * ease(1.0, 4.0, time)
      + 0.9 * ease(18.0, 21.0, time)
      - 0.4 * ease(25.0, 32.0, time),
    gaze: 0.4 - 1.4 * (ease(10.0, 18.0, time) - ease(23.0, 30.0, time)),
    yawn: swell(1.0, 9.0, time) + 0.45 * swell(19.0, 24.0, time),
    smile: 0.4 + 0.5 * swell(24.0, 32.0, time),
    tilt: -0.2 * swell(0.0, 10.0, time) + 0.2 * swell(7.0, 22.0, time),
  }
}

// The lake that was set down, as `gone` goes from 0 to 1.
pub fn soaking(gone: F64) -> Lake? {
  left = 1.0 - gone
  placement = Placement {
    at: luggage.at + point(0.0, 36.0 * (1.0 - left)),
    scale: luggage.scale * left,
  }

  if left > 0.1 { Lake { placement } } else { none }
}

fn gathering(figure: Figure, time: F64) -> Pose {
  Pose {
    course: figure.resting().toward(figure.gathered(), steadily(0.0, pinch_time, time)),
    expression: waiting_face(time),
    doze: ramp(6.0, pinch_time, time),
    // The last lake soaks away before the next one needs its place.
    lake: soaking(ease(7.0, 17.0, time)),
    pinch: ease(pinch_time - 4.0, pinch_time, time),
  }
}

fn setting_down(figure: Figure, time: F64) -> Pose {
  carried = ease(pinch_time - 0.5, 29.0, time)
  placement = Placement {
    at: on_bow(figure.lake_center(), point(190.0, 235.0), luggage.at, carried),
    scale: mix(1.0, luggage.scale, ease(pinch_time, 26.0, time)),
    angle: 0.22 * swell(22.0, 29.0, time) - 0.1 * swell(28.0, 32.0, time),
  }

  Pose {
    course: figure.cut_off().toward(figure.resting(), steadily(pinch_time + 0.5, 32.0, time)),
    expression: waiting_face(time),
    lake: Lake { placement, packed: ease(23.0, 27.0, time) },
    has_shed: true,
  }
}

// It draws its tail up like a caterpillar, and then pushes its head out. It stays in its cell, and
// the ground slides back instead.
fn shuffling(figure: Figure, time: F64) -> Pose {
  (bunch, reach) = (swell(0.0, 12.0, time), swell(6.0, 16.0, time))
  course = figure.resting().moved((apex, along) => {
    hump = swell(0.0, 1.0, along).sqrt() * (0.8 * bunch - 0.2 * reach)
    forward = 24.0 * bunch * (1.0 - along) + (8.0 * reach - 8.0 * bunch) * along
    apex + point(forward, (apex.y - 136.0) * hump - 9.0 * reach * along * along)
  })

  // The luggage is late to follow, and hops to catch up.
  hop = swell(8.0, 16.0, time)
  behind = 44.0 * (ease(0.0, 9.0, time) - ease(9.0, 16.0, time))
  placement = Placement { ..luggage, at: luggage.at - point(behind, 12.0 * hop), angle: 0.3 * hop }
  Pose {
    course,
    expression: Expression {
      lids: 0.5 - 0.3 * bunch + 0.2 * reach,
      gaze: 0.4 + 0.6 * swell(0.0, 16.0, time),
      tilt: 0.12 * bunch - 0.14 * reach,
    },
    lake: Lake { placement },
    stride: time / 16.0,
  }
}

// It makes room for a smaller river, which draws level, gets two nods and hurries on.
fn nodding(figure: Figure, time: F64) -> Pose {
  aside = ease(0.0, 5.0, time) - ease(19.0, 24.0, time)
  nod = swell(7.0, 13.0, time) + swell(12.0, 18.0, time)
  course = figure.resting().moved((apex, along) => {
    apex + point(0.0, 16.0 * aside * along + 14.0 * nod * along * along)
  })

  passer = mix(-20.0, 250.0, ease(-2.0, 10.0, time)) + 360.0 * ramp(13.0, 24.0, time).powi(2)
  Pose {
    course,
    expression: Expression {
      lids: mix(0.5 + 0.4 * aside, 0.0, ramp(0.0, 0.6, nod)),
      gaze: 0.4
        - 1.4 * ease(0.0, 3.0, time)
        + 2.0 * ease(12.0, 19.0, time)
        - 0.6 * ease(21.0, 24.0, time),
      smile: 0.4 + 0.6 * swell(4.0, 24.0, time),
      tilt: 0.6 * nod - 0.2 * aside,
    },
    lake: Lake { placement: Placement { ..luggage, at: luggage.at + point(-10.0, 10.0) * aside } },
    passer: if 0.0 < time < 24.0 { passer } else { none },
  }
}

// The view follows the river, so the sea slides in and the luggage is left behind on the shore.
fn entering(figure: Figure, time: F64) -> Pose {
  arrived = ease(0.0, 12.0, time)
  Pose {
    course: figure.resting().toward(figure.stretched(), ease(1.0, 13.0, time)),
    expression: Expression {
      lids: 0.5 + 0.5 * ease(0.0, 2.0, time) - ease(3.0, 6.0, time),
      gaze: 0.4 + 0.6 * ease(0.0, 2.0, time),
      yawn: swell(5.0, 12.0, time),
      smile: 0.4 + 0.6 * ease(0.0, 12.0, time),
      tilt: -0.35 * ease(4.0, 12.0, time),
    },
    lake: Lake { placement: Placement { ..luggage, at: luggage.at - point(200.0 * arrived, 0.0) } },
    flare: ease(6.0, 14.0, time),
    tide: Tide { edge: 385.0 - 200.0 * arrived, dyed_within: 170.0 * ramp(5.0, 14.0, time) },
  }
}

// The frame after an act's last one is where it would go next, which for a loop is its first.
pub fn Act.pose(self, figure: Figure, frame: Size) -> Pose {
  require frame <= @frames

  @pose_at(figure, F64(frame))
}

// The time may fall between frames, for an act that's played at another pace.
pub fn Act.pose_at(self, figure: Figure, time: F64) -> Pose {
  match self {
    :wait => if time <= pinch_time { gathering(figure, time) } else { setting_down(figure, time) }
    :shuffle => shuffling(figure, time)
    :nod => nodding(figure, time)
    :enter => entering(figure, time)
  }
}
