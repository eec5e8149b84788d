import ./geometry { Point }
import ./parts { Part }
import ./ribbon { Section }
import ./samples { every_figure }

fn poses(figure: Figure, act: Act) -> List<Pose> {
  List.filled_by(act.frames, frame => act.pose(figure, frame))
}

fn poses_of_every_act_and_part(figure: Figure) -> List<List<Pose>> {
  Act.all.map(act => poses(figure, act))
    + Part.all.map(part => List.filled_by(part.frames, frame => part.pose(figure, frame)))
}

fn body_of(figure: Figure, pose: Pose) -> List<Section> {
  figure.body(pose.course, pose.pinch, pose.flare).sections
}

// The dry land between two sections.
fn gap(a: Section, b: Section) -> F64 {
  (a.center - b.center).length() - a.to_bank.length() - b.to_bank.length()
}

test "the river is one ribbon from tail to head, which never folds or crosses itself" {
  figure = each(every_figure())
  for pose in each(poses_of_every_act_and_part(figure)) {
    body = body_of(figure, pose)
    expect (body[0].center - pose.course.tail()).length() < 1e-6
    expect (body[body.size - 1].center - pose.course.head()).length() < 1e-6
    for index in 1..body.size - 1 {
      (here, next) = (body[index], body[index + 1])
      step = next.center - here.center
      expect step.length() <= 2.0 and here.to_bank.length() > 3.0
      for side in [-1.0, 1.0] {
        expect (step + (next.to_bank - here.to_bank) * side).dot(step) > 0.0
      }

      for far in index + 30..body.size by 2 { expect gap(here, body[far]) > 0.0 }
    }
  }
}

test "a lake lies clear of its river" {
  figure = each(every_figure())
  oxbow = figure.oxbow().ribbon.sections
  for pose in each(poses_of_every_act_and_part(figure)) {
    some(lake) = pose.lake else continue
    body = body_of(figure, pose)
    for section in oxbow {
      center = lake.placement.apply(section.center - figure.lake_center())
      placed = Section { center, to_bank: section.to_bank * lake.placement.scale }
      expect body.all(other => gap(placed, other) > 0.0)
    }
  }
}

test "a waiting river's head stays put while its bends deepen, until one leaves as a lake" {
  figure = each(every_figure())
  waiting = poses(figure, :wait)
  expect waiting.all(pose => (pose.course.head() - waiting[0].course.head()).length() < 1e-9)
  for frame in 1..=20 {
    (before, after) = (waiting[frame - 1].course, waiting[frame].course)
    expect after.line().length() > before.line().length()
    for index in 1..7 {
      deeper = if index % 2 == 1 { -1.0 } else { 1.0 }
      expect (after.bends[index].apex.y - before.bends[index].apex.y) * deeper > 0.0
    }
  }

  expect waiting[20].lake is none
  expect waiting[21].lake is some(lake)
    and (lake.placement.at - figure.lake_center()).length() < 12.0
}

test "no bend jumps from one frame to the next, apart from the one that's cut off" {
  (figure, act) = (each(every_figure()), each(Act.all))
  for frame in 0..act.frames {
    (before, after) = (act.pose(figure, frame), act.pose(figure, frame + 1))
    for index, from in before.course.bends {
      if index == 4 and after.has_shed != before.has_shed { continue }
      expect (after.course.bends[index].apex - from.apex).length() < 10.0
      expect (after.course.bends[index].radius - from.radius).abs() < 3.0
    }
  }
}

// The poses in the order that they're seen, going on into a loop's second time round.
fn as_played(figure: Figure, act: Act) -> List<Pose> {
  once = poses(figure, act)
  if act.loops { once + once[..2] } else { once }
}

// The lake's two horns and its bottom, which move if it's carried, turned or shrunk.
fn landmarks(figure: Figure, lake: Lake) -> List<Point> {
  oxbow = figure.oxbow().ribbon
  [0.0, 0.5, 1.0].map(share => {
    lake.placement.apply(oxbow.at(share * oxbow.length, 0.0) - figure.lake_center())
  })
}

test "a lake gathers speed and slows down, and never leaps" {
  figure = each(every_figure())
  lakes = as_played(figure, each(Act.all)).map(pose => pose.lake)
  for frame in 1..lakes.size {
    (some(before), some(now)) = (lakes[frame - 1], lakes[frame]) else continue
    expect (now.packed - before.packed).abs() < 0.4
    (from, at) = (landmarks(figure, before), landmarks(figure, now))
    expect every mark in 0..3 { (at[mark] - from[mark]).length() < 30.0 }

    some(some(after)) = lakes.get(frame + 1) else continue
    to = landmarks(figure, after)
    expect every mark in 0..3 {
      ((to[mark] - at[mark]) - (at[mark] - from[mark])).length() < 15.0
    }
  }
}

test "a lake only comes from its bend, and only goes once it has soaked away" {
  figure = each(every_figure())
  in_bend = landmarks(figure, Lake { placement: Placement { at: figure.lake_center() } })
  played = as_played(figure, each(Act.all))
  for frame in 1..played.size {
    match (played[frame - 1].lake, played[frame].lake) {
      (some(going), none) => expect going.placement.scale < 0.1
      (none, some(coming)) => {
        expect played[frame].has_shed and not played[frame - 1].has_shed and coming.packed == 0.0
        at = landmarks(figure, coming)
        expect every mark in 0..3 { (at[mark] - in_bend[mark]).length() < 15.0 }
      }
      else => {}
    }
  }
}

// Nothing shows at either end of a doze or a stride, so there it may start again.
fn goes_on_gently(before: F64, after: F64) -> Bool {
  0.0 <= after - before < 0.1 or (before > 0.9 and after == 0.0)
}

test "nor do the head, the signs of patience, the grass or a passing river jump" {
  played = as_played(each(every_figure()), each(Act.all))
  for frame in 1..played.size {
    (before, after) = (played[frame - 1], played[frame])
    expect (after.expression.tilt - before.expression.tilt).abs() < 0.35
    expect goes_on_gently(before.doze, after.doze) and goes_on_gently(before.stride, after.stride)
    if (before.passer, after.passer) is (some(from), some(to)) { expect 0.0 <= to - from < 60.0 }
  }
}

test "a loop's last frame is only a small step from its first" {
  (figure, act) = (each(every_figure()), each(Act.all.filter(act => act.loops)))
  (last, first) = (act.pose(figure, act.frames - 1), act.pose(figure, 0))
  for index, bend in last.course.bends {
    expect (first.course.bends[index].apex - bend.apex).length() < 6.0
  }

  (some(from), some(to)) = (last.lake, first.lake) else panic("a river starts with its luggage")
  (before, after) = (landmarks(figure, from), landmarks(figure, to))
  expect every mark in 0..3 { (after[mark] - before[mark]).length() < 6.0 }
  expect last.pinch == first.pinch and last.flare == first.flare and from.packed == to.packed

  (was, now) = (last.expression, first.expression)
  for change in [
    now.lids - was.lids,
    now.gaze - was.gaze,
    now.yawn - was.yawn,
    now.smile - was.smile,
  ] {
    expect change.abs() < 0.2
  }

  expect (now.tilt - was.tilt).abs() < 0.05
}

test "a river ends stretched out in the sea with its eyes closed, and its lake on the shore" {
  figure = each(every_figure())
  last = Act.enter.pose(figure, Act.enter.frames - 1)
  (head, tail) = (last.course.head(), last.course.tail())
  expect last.course.line().length() < 1.01 * (head - tail).length()
  expect last.expression.lids == 0.0
  expect last.tide is some(tide)
    and tide.edge + 100.0 < head.x
    and last.lake is some(lake)
    and lake.placement.at.x + 50.0 < tide.edge
}
