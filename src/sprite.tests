import ./drawing { Mark, color }
import ./geometry { Point }
import ./ppm
import ./samples { every_figure, river_with }

const marker = color(0x123456)

// A place in the pattern, and which way is downstream there.
data Arrow { at: Point, way: Point }

// A cloth with a short arrow for its emblem.
fn arrow_cloth(river: River) -> Cloth {
  var emblem = Drawing {}
  emblem.line(polygon([(0.0, 0.0), (0.1, 0.0)]), marker, 0.1)
  Cloth.new(river.palette, emblem, :drops, 0)
}

fn arrows_in(frame: Drawing) -> List<Arrow> {
  frame.marks.filter(mark => mark.color == marker).map(mark => {
    Arrow { at: mark.points[0], way: (mark.points[1] - mark.points[0]).normalize_or_zero() }
  })
}

fn body_arrows(river: River, beat: Beat) -> List<Arrow> {
  arrows_in(draw(river, arrow_cloth(river), Beat {
    ..beat,
    pose: Pose { ..beat.pose, lake: none },
  }))
}

// The lake is held where it parted, so that only its pattern moves.
fn lake_arrows(river: River, beat: Beat) -> List<Arrow> {
  var frame = Drawing {}
  lake = Lake { placement: Placement { at: river.figure.lake_center() } }
  add_lake(edit frame, river, arrow_cloth(river), beat, lake)
  arrows_in(frame)
}

// The eye follows a motif to the nearest one in the next frame, so this also catches a pattern that
// moves so far that it seems to go backward.
test "the pattern is seen to flow downstream, everywhere and in every frame" {
  (river, act) = (river_with(each(every_figure())), each(Act.all))
  period = river.figure.period()
  timeline = beats(river.figure, act)
  seen = timeline.map(beat => body_arrows(river, beat))
  for frame in 0..act.frames {
    pose = timeline[frame].pose
    is_parting = timeline[frame + 1].pose.has_shed != pose.has_shed
    expect seen[frame].size >= 3
    for arrow in seen[frame] {
      // These ones are about to leave the body, at the head or in the lake.
      if (arrow.at - pose.course.head()).length() < period / 2.0 { continue }
      if is_parting
          and (arrow.at - river.figure.lake_center()).length() < 90.0
          and (arrow.at.x - 194.0).abs() < 50.0 {
        continue
      }

      // One on the far side of a narrow bend points almost the opposite way.
      alike = seen[frame + 1].filter(next => next.way.dot(arrow.way) > -0.5)
      next = alike.min_by(next => (next.at - arrow.at).length()) else panic("the pattern vanished")
      expect (next.at - arrow.at).length() < period / 2.0
      expect (next.at - arrow.at).dot(arrow.way + next.way) > 0.0
    }
  }
}

test "a lake's pattern flows downstream too" {
  river = river_with(each(every_figure()))
  center = river.figure.lake_center()
  seen = beats(river.figure, each(Act.all)).map(beat => lake_arrows(river, beat))
  for frame in 1..seen.size {
    arrow = seen[frame - 1].max_by(arrow => arrow.at.y) else panic("the lake is bare")
    next = seen[frame].min_by(next => (next.at - arrow.at).length()) else panic("the lake is bare")

    // The water goes round it counterclockwise, as it did round the bend.
    expect (arrow.at - center).cross(next.at - center) < 0.0
  }
}

test "a lake parts with the pattern that its bend had" {
  river = river_with(each(every_figure()))
  parting = beats(river.figure, :wait)[20]
  (in_bend, in_lake) = (body_arrows(river, parting), lake_arrows(river, parting))
  expect in_lake.size >= 2
  expect in_lake.all(arrow => in_bend.any(other => (other.at - arrow.at).length() < 0.1))
}

test "no ground shows through a painted river" {
  (river, act) = (River.named("Kofi", 0), each(Act.all))
  for index, frame in frames(river, act) {
    canvas = ppm.paint(frame, cell, marker)
    pose = act.pose(river.figure, index)
    for section in river.figure.body(pose.course, pose.pinch, pose.flare).sections {
      expect canvas.pixel(whole(section.center.x), whole(section.center.y)) != marker
    }
  }
}

fn is_near(a: Mark, b: Mark) -> Bool {
  a.color == b.color
    and a.points.size == b.points.size
    and every at in 0..a.points.size { (a.points[at] - b.points[at]).length() < 0.01 }
}

fn looks_the_same(a: Drawing, b: Drawing) -> Bool {
  a.marks.size == b.marks.size and every at in 0..a.marks.size { is_near(a.marks[at], b.marks[at]) }
}

test "the frame after a loop's last is its first, and every act starts from that frame" {
  (river, act) = (river_with(each(every_figure())), each(Act.all))
  rest = frames(river, :wait)[0]
  timeline = beats(river.figure, act)
  for frame in [0, if act.loops { act.frames } else { 0 }] {
    expect looks_the_same(draw(river, river.cloth(), timeline[frame]), rest)
  }
}

// Adds up how much each pixel changes.
fn change(before: ppm.Canvas, after: ppm.Canvas) -> Int {
  var total = 0
  for y in 0..cell.height {
    for x in 0..cell.width {
      (was, now) = (before.pixel(x, y), after.pixel(x, y))
      for (from, to) in [(was.red, now.red), (was.green, now.green), (was.blue, now.blue)] {
        total += (Int(to) - Int(from)).abs()
      }
    }
  }

  total
}

// The loop's own frames set the limit, so it doesn't need tuning when the motion changes.
test "where a loop starts again, the picture changes no more than it does on average" {
  (river, act) = (river_with(each(every_figure())), each(Act.all.filter(act => act.loops)))
  painted = frames(river, act).map(frame => ppm.paint(frame, cell, cream))
  steps = List.filled_by(act.frames - 1, frame => change(painted[frame], painted[frame + 1]))
  expect change(painted[act.frames - 1], painted[0]) <= steps.sum() / steps.size
}

// Only the sea and a passing river may cross the edge.
fn stays_in_cell(river: River, act: Act) -> Bool {
  beats(river.figure, act).all(beat => {
    pose = Pose { ..beat.pose, passer: none, tide: none }
    draw(river, river.cloth(), Beat { ..beat, pose }).marks.all(mark => {
      margin = if mark.style is :line(width) { width / 2.0 } else { 0.0 }
      (right, bottom) = (F64(cell.width) - margin, F64(cell.height) - margin)
      mark.points.all(at => margin < at.x < right and margin < at.y < bottom)
    })
  })
}

test "a river and its luggage stay inside their cell" {
  expect stays_in_cell(river_with(each(every_figure())), each(Act.all))
}

test "so do its crown and its signs of patience" {
  river = River {
    ..River.named("Ama", 0),
    crown: each(face.Crown.all),
    habit: each(face.Habit.all),
  }

  expect stays_in_cell(river, each(Act.all))
}

test "the river that's nodded ahead comes from behind, and leaves in front" {
  river = river_with(each(every_figure()))
  places = beats(river.figure, :nod).filter_map(beat => beat.pose.passer)
  expect places.is_sorted() and places[0] < 30.0 and places[places.size - 1] > 500.0
  expect river.stranger().palette.ground != river.palette.ground
}

test "each part of a procession ends on the frame that the next one starts from" {
  river = river_with(each(every_figure()))
  rest = frames(river, :wait)[0]
  for part in [Part.wait, :shuffle, :nod, :pass, :enter] {
    expect looks_the_same(frame_of_part(river, part, 0), rest)
    if part is :enter { continue }
    next = if part is :pass { frame_of_part(river, :enter_ahead, 0) } else { rest }
    expect looks_the_same(frame_of_part(river, part, part.frames), next)
  }
}

test "a river in a procession waits as it does in its sheet" {
  river = River.named("Kofi", 0)
  expect List.filled_by(32, frame => frame_of_part(river, :wait, frame)) == frames(river, :wait)
}
