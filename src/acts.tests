import ./every_figure { every_figure }
import ./ribbon { Section }

fn poses(figure: Figure, act: Act) -> List<Pose> {
  List.filled_by(act.frames, frame => act.pose(figure, frame))
}

fn body_of(figure: Figure, pose: Pose) -> List<Section> {
  figure.body(pose.course, pose.pinch, pose.flare).sections
}

// The dry land between two sections.
fn gap(a: Section, b: Section) -> F64 {
  (a.center - b.center).length() - a.to_bank.length() - b.to_bank.length()
}

test "the river is one ribbon from tail to head, which never folds or crosses itself" {
  figure = each(every_figure())
  for pose in poses(figure, each(Act.all)) {
    body = body_of(figure, pose)
    expect (body[0].center - pose.course.tail()).length() < 1e-6
    expect (body[body.size - 1].center - pose.course.head()).length() < 1e-6
    for index in 1..body.size - 1 {
      (here, next) = (body[index], body[index + 1])
      step = next.center - here.center
      expect step.length() <= 2.0 and here.to_bank.length() > 3.0
      for side in [-1.0, 1.0] {
        expect (step + (next.to_bank - here.to_bank) * side).dot(step) > 0.0
      }

      for far in index + 30..body.size by 2 { expect gap(here, body[far]) > 0.0 }
    }
  }
}

test "a lake lies clear of its river" {
  figure = each(every_figure())
  oxbow = figure.oxbow().ribbon.sections
  for pose in poses(figure, each(Act.all)) {
    some(lake) = pose.lake else continue
    body = body_of(figure, pose)
    for section in oxbow {
      center = lake.placement.apply(section.center - figure.lake_center())
      placed = Section { center, to_bank: section.to_bank * lake.placement.scale }
      expect body.all(other => gap(placed, other) > 0.0)
    }
  }
}

test "a waiting river's head stays put while its bends deepen, until one leaves as a lake" {
  figure = each(every_figure())
  waiting = poses(figure, :wait)
  expect waiting.all(pose => (pose.course.head() - waiting[0].course.head()).length() < 1e-9)
  for frame in 1..=20 {
    (before, after) = (waiting[frame - 1].course, waiting[frame].course)
    expect after.line().length() > before.line().length()
    for index in 1..7 {
      deeper = if index % 2 == 1 { -1.0 } else { 1.0 }
      expect (after.bends[index].apex.y - before.bends[index].apex.y) * deeper > 0.0
    }
  }

  expect waiting[20].lake is none
  expect waiting[21].lake is some(lake)
    and (lake.placement.at - figure.lake_center()).length() < 12.0
}

test "no bend jumps from one frame to the next, apart from the one that's cut off" {
  (figure, act) = (each(every_figure()), each(Act.all))
  for frame in 0..act.frames {
    (before, after) = (act.pose(figure, frame), act.pose(figure, frame + 1))
    for index, from in before.course.bends {
      if index == 4 and after.has_shed != before.has_shed { continue }
      expect (after.course.bends[index].apex - from.apex).length() < 10.0
    }
  }
}

test "a river ends stretched out in the sea with its eyes closed, and its lake on the shore" {
  figure = each(every_figure())
  last = Act.enter.pose(figure, Act.enter.frames - 1)
  (head, tail) = (last.course.head(), last.course.tail())
  expect last.course.line().length() < 1.01 * (head - tail).length()
  expect last.expression.lids == 0.0
  expect last.tide is some(tide)
    and tide.edge + 100.0 < head.x
    and last.lake is some(lake)
    and lake.placement.at.x + 50.0 < tide.edge
}
