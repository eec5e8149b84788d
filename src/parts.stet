// What a river does for one step of a procession. Places are in pixels of the cell where it stood
// when the part began, so unlike an act, a part may leave its cell.
import ./acts { Act, Pose, soaking }
import ./bay
import ./face { Expression }
import ./figure { Figure, cell }
import ./geometry { Point, ease, point, swell, whole }
import ./timetable { frames_per_step }

// A shuffle is played twice in its step. `enter_ahead` carries on from `pass`, in the same cell.
// Every other part starts from the frame that every act does.
pub table Part | frames: Size {
  wait         | Act.wait.frames
  shuffle      | Act.shuffle.frames
  nod          | frames_per_step
  pass         | frames_per_step
  enter        | frames_per_step
  enter_ahead  | frames_per_step
}

// No part is cut short by the end of its step.
claim every part: Part { part.frames > 0 and frames_per_step % part.frames == 0 }

// A traveling river's speed adds to its current's, so every part has the slow one of waiting.
pub const drift = Act.wait.drift

// The land between the front place and the sea, where a river that has come past pauses.
pub const beach_width = 168

// How far a passing river goes, to end up beside the front one and well ahead of it.
const passing = point(F64(cell.width) + 144.0, -180.0)

const step_time = F64(frames_per_step)

// How far something has gone that takes `run_up` frames to reach a speed of 1.
fn traveled(run_up: F64, time: F64) -> F64 {
  if time < run_up { max(time, 0.0).powi(2) / (2.0 * run_up) } else { time - run_up / 2.0 }
}

// Goes from 0 to 1 in a step, steadily but for its ends. With the quick middle that `ease` has, the
// pattern would move so far in a frame that it seemed to go backward.
fn stroll(run_up: F64, run_down: F64, time: F64) -> F64 {
  gone = traveled(run_up, time) - traveled(run_down, time - (step_time - run_down))
  gone / (step_time - (run_up + run_down) / 2.0)
}

// How far forward a part's drawings are put in this frame of the step. A shuffle is drawn on the
// spot, and has to slide faster than its ends and its lake ever slip back in their cell.
pub fn Part.slide(self, frame: Size) -> Int {
  if self is :shuffle { whole(F64(cell.width) * stroll(3.0, 3.0, F64(frame)) + 0.5) } else { 0 }
}

// The ground stays still here, so there's no grass to slide back. The body bunches up less than on
// the spot, since the current has to race when it straightens out.
fn wriggling(figure: Figure, vigor: F64, time: F64) -> Pose {
  shuffling = Act.shuffle.pose_at(figure, time)
  Pose { ..shuffling, course: figure.resting().toward(shuffling.course, vigor), stride: 0.0 }
}

// It leaves its lake, climbs out of the lane head first, and wriggles past the front river.
fn passing_by(figure: Figure, time: F64) -> Pose {
  pose = wriggling(figure, 0.25, time / 2.0)
  course = pose.course.moved((apex, along) => {
    // It only hurries the part of the climb that takes it clear of the front river.
    late = time - 2.0 * (1.0 - along)
    climbed = 0.55 * ease(0.0, 10.0, late) + 0.45 * ease(7.0, 29.0, late)
    apex + passing * point(stroll(12.0, 3.0, time), climbed)
  })

  smile = pose.expression.smile + 0.6 * swell(0.0, step_time, time)
  Pose { course, expression: Expression { ..pose.expression, smile }, lake: soaking(0.0) }
}

// It starts this far from its place, with `land` between that place and the sea. Its tail sets off
// after its head, and is under the waves by the step's last frame.
fn going_in(figure: Figure, start: Point, land: Size, time: F64) -> Pose {
  (run_up, lag) = (6.0, 3.0)
  speed = (F64(land + bay.covers_from) - start.x) / traveled(run_up, step_time - 1.0 - lag)

  // The act is hurried, so that the eyes are shut before the head is wet.
  stretching = Act.enter.pose_at(figure, 1.5 * time)
  course = stretching.course.moved((apex, along) => {
    apex + start + point(speed * traveled(run_up, time - lag * (1.0 - along)), 0.0)
  })

  Pose { ..stretching, course, lake: soaking(ease(14.0, 30.0, time)), tide: none }
}

// The frame after a part's last one is the next part's first.
pub fn Part.pose(self, figure: Figure, frame: Size) -> Pose {
  require frame <= @frames

  time = F64(frame)
  match self {
    :wait => Act.wait.pose(figure, frame)
    :shuffle => wriggling(figure, 0.5, time)
    // The relative comes past in the stranger's stead.
    :nod => Pose { ..Act.nod.pose_at(figure, time * F64(Act.nod.frames) / step_time), passer: none }
    :pass => passing_by(figure, time)
    :enter => going_in(figure, point(0.0, 0.0), cell.width + beach_width, time)
    :enter_ahead => going_in(figure, passing, 2 * cell.width + beach_width, time)
  }
}
