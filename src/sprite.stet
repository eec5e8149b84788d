// Draws a river in each pose of an act.
import ./acts { Act, Lake, Pose }
import ./cloth { Cloth, Lay }
import ./current { Drift, threads_per_repeat }
import ./drawing { Drawing }
import ./dyes { cream, indigo, mid_blue, pale_blue }
import ./face
import ./figure { Figure, cell, repeats_per_lake }
import ./geometry { Placement, bow, point, polygon, swell, whole }
import ./motifs { dot }
import ./parts { Part }
import ./ribbon { Ribbon }
import ./river { River }
import ./shore
import ./water

// A pose, and how many repeats of cloth have flowed past the head by then.
data Beat { frame: Size, pose: Pose, flowed: F64 }

// Counts the water that has left in a lake too, since that didn't drain away at the head.
fn threads_in(figure: Figure, pose: Pose) -> Int {
  repeats = pose.course.line().length() / figure.period()
  shed = if pose.has_shed { repeats_per_lake } else { 0 }
  whole(repeats * F64(threads_per_repeat) + 0.5) + shed * threads_per_repeat
}

// Returns a beat for each frame, and one for the frame after the last.
fn beats(figure: Figure, act: Act) -> List<Beat> {
  beats_of(figure, List.filled_by(act.frames + 1, frame => act.pose(figure, frame)), act.drift)
}

// The cloth is back where it began by the last pose.
fn beats_of(figure: Figure, poses: [Pose], drift: Drift) -> List<Beat> {
  lengths = poses.map(pose => threads_in(figure, pose))
  growths = List.filled_by(poses.size - 1, frame => i32(lengths[frame + 1] - lengths[frame]))
  flow = current.flow(growths, drift)
  List.filled_by(poses.size, frame => {
    Beat { frame, pose: poses[frame], flowed: F64(flow[frame]) / F64(threads_per_repeat) }
  })
}

// The cloth is measured from the head, for a ribbon that starts this far behind it.
fn Beat.lay(self, figure: Figure, behind_head: F64) -> Lay {
  period = figure.period()
  Lay { start: behind_head + @flowed * period, period }
}

// Draws a handle across the lake's two horns, and a tag that hangs from one.
fn handle(river: River, lake: Ribbon, packed: F64) -> Drawing {
  var drawing = Drawing {}
  (left, right) = (lake.at(10.0, 0.0), lake.at(lake.length - 10.0, 0.0))
  top = left.mix(right, 0.5) + point(0.0, -66.0 * packed)
  grip = bow(left, top, right, 12)
  drawing.line(grip, indigo, 10.0)
  drawing.line(grip, river.palette.bright, 4.5)
  drawing
}

fn tag(river: River) -> Drawing {
  var drawing = Drawing {}
  card = polygon([(12.0, 0.0), (19.0, -8.0), (40.0, -8.0), (40.0, 8.0), (19.0, 8.0)])
  drawing.fill(card, cream)
  drawing.outline(card, indigo, 2.6)
  drawing.line(polygon([(0.0, 0.0), (18.0, 0.0)]), indigo, 2.2)
  dot(edit drawing, point(30.0, 0.0), 4.0, river.palette.bold)
  drawing
}

fn add_lake(edit frame: Drawing, river: River, cloth: Cloth, beat: Beat, lake: Lake) {
  oxbow = river.figure.oxbow()
  var bag = Drawing {}
  lay = beat.lay(river.figure, oxbow.behind_head)
  bag.add(water.shallows(oxbow.ribbon, lay))
  if lake.packed > 0.0 { bag.add(handle(river, oxbow.ribbon, lake.packed)) }
  bag.add(cloth.dress(oxbow.ribbon, lay))
  if lake.packed > 0.0 {
    horn = oxbow.ribbon.at(oxbow.ribbon.length - 8.0, 0.6)
    bag.place(tag(river), Placement { at: horn, scale: lake.packed, angle: 0.35 })
  }

  // The lake turns and shrinks about its own center.
  center = Placement { ..lake.placement, at: point(0.0, 0.0) }.apply(river.figure.lake_center())
  frame.place(bag, Placement { ..lake.placement, at: lake.placement.at - center })
}

// Tufts of grass slide back under a river that's stepping forward.
fn add_ground(edit frame: Drawing, stride: F64) {
  size = swell(0.0, 1.0, stride).sqrt()
  if size == 0.0 { return }
  var tuft = Drawing {}
  for tip in polygon([(-7.0, -8.0), (0.0, -12.0), (7.0, -8.0)]) {
    tuft.line([point(0.3 * tip.x, 0.0), tip], mid_blue, 2.2)
  }

  for root in polygon([(100.0, 196.0), (165.0, 222.0), (222.0, 196.0)]) {
    frame.place(tuft, Placement { at: root - point(70.0 * stride, 0.0), scale: size })
  }
}

// A passing river is drawn at half size, shuffling along the top of the cell.
fn add_passer(edit frame: Drawing, passer: River, x: F64, count: Size) {
  beat = beats(passer.figure, :shuffle)[count % Act.shuffle.frames]
  expression = face.Expression { lids: 0.8, gaze: 1.0, smile: 0.9, tilt: beat.pose.expression.tilt }
  pose = Pose { course: beat.pose.course, expression, lake: none }
  at = point(x, 44.0) - passer.figure.resting().head() * 0.5
  frame.place(draw(passer, passer.cloth(), Beat { ..beat, pose }), Placement { at, scale: 0.5 })
}

fn draw(river: River, cloth: Cloth, beat: Beat) -> Drawing {
  var frame = Drawing {}
  add_ground(edit frame, beat.pose.stride)
  if beat.pose.tide is some(tide) {
    head = beat.pose.course.head()
    frame.add(shore.draw([river], cell, tide.edge, at => (at - head).length() < tide.dyed_within))
  }

  if beat.pose.passer is some(x) { add_passer(edit frame, river.stranger(), x, beat.frame) }
  if beat.pose.lake is some(lake) { add_lake(edit frame, river, cloth, beat, lake) }
  body = river.figure.body(beat.pose.course, beat.pose.pinch, beat.pose.flare)
  lay = beat.lay(river.figure, body.length)
  frame.add(water.shallows(body, lay))
  dot(edit frame, beat.pose.course.head(), face.head_radius + 5.0, pale_blue)
  frame.add(water.spring(beat.pose.course.tail(), lay.start / lay.period))
  frame.add(cloth.dress(body, lay))

  (at, expression) = (beat.pose.course.head(), beat.pose.expression)
  frame.place(face.head(river.palette, river.crown, expression), Placement {
    at,
    angle: expression.tilt,
  })

  frame.place(river.habit.signs(river.palette, beat.pose.doze), Placement { at })
  frame
}

pub fn frames(river: River, act: Act) -> List<Drawing> uses nothing {
  cloth = river.cloth()
  beats(river.figure, act)[..act.frames].map(beat => draw(river, cloth, beat))
}

pub fn frame_of_part(river: River, part: Part, frame: Size) -> Drawing uses nothing {
  poses = List.filled_by(part.frames + 1, index => part.pose(river.figure, index))
  draw(river, river.cloth(), beats_of(river.figure, poses, parts.drift)[frame])
}
