import ./samples { every_figure }

// The pose in each frame of a step and in the one after, with the river where it's seen to be.
fn played(figure: Figure, part: Part) -> List<Pose> {
  List.filled_by(33, frame => {
    pose = part.pose(figure, if frame > part.frames { frame - part.frames } else { frame })
    slid = point(F64(part.slide(frame)), 0.0)
    lake = pose.lake.map(lake => {
      acts.Lake {
        ..lake,
        placement: geometry.Placement { ..lake.placement, at: lake.placement.at + slid },
      }
    })

    Pose { ..pose, course: pose.course.moved((apex, _) => apex + slid), lake }
  })
}

// The waiting loop's bends sway, and acts.tests judges those.
test "no bend jumps or moves backward, and no head jerks" {
  poses = played(each(every_figure()), each(Part.all.filter(part => part is not :wait)))
  for frame in 1..poses.size {
    (before, after) = (poses[frame - 1], poses[frame])
    expect (after.expression.tilt - before.expression.tilt).abs() < 0.35
    for index, from in before.course.bends {
      step = after.course.bends[index].apex - from.apex
      expect step.x >= 0.0 and step.length() < face.head_radius
    }
  }
}

test "a river that nods keeps its place" {
  poses = played(each(every_figure()), :nod)
  expect poses.all(pose => pose.course.head().x == poses[0].course.head().x)
  expect poses.any(pose => pose.expression.tilt > 0.3)
}

test "a river shuffles up one whole place, and brings its lake" {
  poses = played(each(every_figure()), :shuffle)
  expect (poses[32].course.head() - poses[0].course.head() - point(384.0, 0.0)).length() < 1e-9
  lakes = poses.filter_map(pose => pose.lake?.placement.at.x)
  expect lakes.size == 33 and lakes.is_sorted() and lakes[32] - lakes[0] == 384.0
}

test "a passing river ends ahead of the front one, and short of the sea" {
  figure = each(every_figure())
  head = Part.pass.pose(figure, 32).course.head().x - F64(cell.width)
  expect head > figure.resting().head().x + 4.0 * face.head_radius
  expect head + 2.0 * face.head_radius < F64(cell.width + beach_width)
}

test "a river stretches into the sea with its eyes closed" {
  figure = each(every_figure())
  (part, places) = each((Part.enter, 1), (Part.enter_ahead, 2))
  shore = F64(places * cell.width + beach_width)
  poses = played(figure, part)
  for pose in poses {
    if pose.course.head().x + face.head_radius > shore { expect pose.expression.lids == 0.0 }
  }

  last = poses[31].course
  expect last.tail().x > shore
    and last.line().length() < 1.01 * (last.head() - last.tail()).length()
}

test "a lake that's left stays where it was, and has soaked away by the end of the step" {
  figure = each(every_figure())
  set_down = Act.wait.pose(figure, 0).lake else panic("a river starts with its luggage")
  expect played(figure, :pass).all(pose => pose.lake == set_down)
  lakes = played(figure, each(Part.enter, :enter_ahead)).map(pose => pose.lake?.placement)
  expect lakes[0] == set_down.placement and lakes[31] is none
  for frame in 1..32 {
    (before, after) = (lakes[frame - 1]?.scale else 0.0, lakes[frame]?.scale else 0.0)
    expect 0.0 <= before - after < 0.15
    if lakes[frame] is some(lake) { expect lake.at.x == set_down.placement.at.x }
  }
}
