import ./drawing { Mark, color }
import ./every_figure { every_figure }
import ./geometry { Point }

fn river_with(figure: Figure) -> River { River { ..River.named("Ama", 0), figure } }

const marker = color(0x123456)

// A place in the pattern, and which way is downstream there.
data Arrow { at: Point, way: Point }

// Draws the river with a short arrow for its emblem, and returns where those land on its body.
fn arrows(river: River, beat: Beat) -> List<Arrow> {
  var emblem = Drawing {}
  emblem.line(polygon([(0.0, 0.0), (0.1, 0.0)]), marker, 0.1)
  cloth = Cloth.new(river.palette, emblem, :drops, 0)
  frame = draw(river, cloth, Beat { ..beat, pose: Pose { ..beat.pose, lake: none, passer: none } })
  frame.marks.filter(mark => mark.color == marker).map(mark => {
    Arrow { at: mark.points[0], way: (mark.points[1] - mark.points[0]).normalize_or_zero() }
  })
}

// The eye follows a motif to the nearest one in the next frame, so this also catches a pattern that
// moves so far that it seems to go backward.
test "the pattern is seen to flow downstream, everywhere and in every frame" {
  (river, act) = (river_with(each(every_figure())), each(Act.all))
  period = river.figure.period()
  timeline = beats(river.figure, act)
  seen = timeline.map(beat => arrows(river, beat))
  for frame in 0..act.frames {
    pose = timeline[frame].pose
    is_parting = timeline[frame + 1].pose.has_shed != pose.has_shed
    expect seen[frame].size >= 3
    for arrow in seen[frame] {
      // These ones are about to leave the body, at the head or in the lake.
      if (arrow.at - pose.course.head()).length() < period / 2.0 { continue }
      if is_parting
          and (arrow.at - river.figure.lake_center()).length() < 90.0
          and (arrow.at.x - 194.0).abs() < 50.0 {
        continue
      }

      // One on the far side of a narrow bend points almost the opposite way.
      alike = seen[frame + 1].filter(next => next.way.dot(arrow.way) > -0.5)
      next = alike.min_by(next => (next.at - arrow.at).length()) else panic("the pattern vanished")
      expect (next.at - arrow.at).length() < period / 2.0
      expect (next.at - arrow.at).dot(arrow.way + next.way) > 0.0
    }
  }
}

fn is_near(a: Mark, b: Mark) -> Bool {
  a.color == b.color
    and a.points.size == b.points.size
    and every at in 0..a.points.size { (a.points[at] - b.points[at]).length() < 0.01 }
}

test "the frame after a loop's last is its first, and every act starts from that frame" {
  (river, act) = (river_with(each(every_figure())), each(Act.all))
  rest = frames(river, :wait)[0].marks
  timeline = beats(river.figure, act)
  for frame in [0, if act.loops { act.frames } else { 0 }] {
    marks = draw(river, river.cloth(), timeline[frame]).marks
    expect marks.size == rest.size
    expect every at in 0..rest.size { is_near(marks[at], rest[at]) }
  }
}

test "a river and its luggage stay inside their cell" {
  river = river_with(each(every_figure()))
  for beat in beats(river.figure, each(Act.all)) {
    frame = draw(river, river.cloth(), Beat {
      ..beat,
      pose: Pose { ..beat.pose, passer: none, tide: none },
    })

    for mark in frame.marks {
      margin = match mark.style {
        :fill => 0.0
        :line(width) => width / 2.0
      }

      (right, bottom) = (F64(cell.width) - margin, F64(cell.height) - margin)
      expect mark.points.all(at => margin < at.x < right and margin < at.y < bottom)
    }
  }
}

test "the river that's nodded ahead comes from behind, and leaves in front" {
  river = river_with(each(every_figure()))
  places = beats(river.figure, :nod).filter_map(beat => beat.pose.passer)
  expect places.is_sorted() and places[0] < 30.0 and places[places.size - 1] > 500.0
  expect river.stranger().palette.ground != river.palette.ground
}
