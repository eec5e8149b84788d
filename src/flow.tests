// Watches finished frames, as a viewer would. The tests beside sprite.stet hand it their own cloth
// and beats, so they can't see a slip in how a frame, a queue or a story is put together.
import ./acts { Act }
import ./drawing { Color, Drawing, Mark }
import ./dyes { cream }
import ./figure { Figure }
import ./geometry { Point, point }
import ./parts { Part }
import ./ribbon { Section }
import ./ribbon_search { find_ribbons }
import ./river { River }
import ./samples { every_figure, river_with }
import ./scenes
import ./sheet
import ./sprite

// A ribbon as it's drawn. Its sections run from its tail to its head, evenly spaced.
data Strip { ground: Color, sections: List<Section>, print: List<Mark>, foam: List<Mark> }

fn strip_at(marks: [Mark], start: Size) -> Strip {
  banks = marks[start].points
  sections = List.filled_by(banks.size / 2, at => {
    center = banks[at].mix(banks[banks.size - 1 - at], 0.5)
    Section { center, to_bank: center - banks[at] }
  })

  after = marks[start + 1..]
  end = after.find_where(mark => mark.points.size > banks.size) else panic("it has no outline")

  // The shallows are drawn round the same banks, and then the streaks of foam in them.
  shallows = marks[..start].find_last_where(mark => mark.points.size > banks.size)
    else panic("it has no shallows")
  streaks = marks[shallows + 1..start]
  foam = streaks[..streaks.find_where(mark => mark.color != cream) else streaks.size]
  Strip { ground: marks[start].color, sections, print: after[..end], foam }
}

fn strips_in(frame: Drawing) -> List<Strip> {
  find_ribbons(frame.marks).map(start => strip_at(frame.marks, start))
}

fn Strip.step(self) -> F64 { (@sections[1].center - @sections[0].center).length() }
fn Strip.length(self) -> F64 { @step() * F64(@sections.size - 1) }

// Returns how far downstream of the tail a point is. `fits` is given how far it lies outside the
// bank. There's no telling at the two tips, where things are cut short, at a neck, where two parts
// of the river could claim the point, or at the pivot of a tight bend, where the sections all meet.
fn Strip.distance_to(self, at: Point, fits: fn(F64) -> Bool) -> F64? {
  behind = @sections.map(section => section.to_bank.normalize_or_zero().cross(at - section.center))
  var found = List<F64>()
  for index in 3..@sections.size - 4 {
    if (behind[index] <= 0.0) == (behind[index + 1] <= 0.0) { continue }
    section = @sections[index]
    if not fits((at - section.center).length() - section.to_bank.length()) { continue }
    apart = behind[index] - behind[index + 1]
    if apart.abs() < 0.1 * @step() { return none }
    found.push((F64(index) + behind[index] / apart) * @step())
  }

  if found.size == 1 { found[0] } else { none }
}

// Returns a point of each emblem that's near the middle of the ribbon.
fn Strip.anchors(self, emblem: Drawing) -> List<Point> {
  marks = emblem.marks
  anchor = marks.find_min_by(mark => mark.points[0].y.abs()) else panic("the emblem is empty")
  var anchors = List<Point>()
  for start in 0..=@print.size - marks.size {
    if every at in 0..marks.size { @print[start + at].color == marks[at].color } {
      anchors.push(@print[start + anchor].points[0])
    }
  }

  anchors
}

// Returns how far downstream each whole emblem is.
fn Strip.emblems(self, emblem: Drawing) -> List<F64> {
  @anchors(emblem).filter_map(at => @distance_to(at, outside => outside < 0.0))
}

// Returns how far downstream each streak of foam starts. The shallows are about three steps wide.
fn Strip.streaks(self) -> List<F64> {
  @foam.filter_map(streak => {
    @distance_to(streak.points[0], outside => 0.0 < outside < 3.0 * @step())
  })
}

// Returns the shortest way from one place in the pattern to another, in repeats.
fn shift(from: F64, to: F64) -> F64 { (to - from + 0.5).floor_mod(1.0) - 0.5 }

// Where an emblem is, in repeats downstream of each end, and how far each streak of foam is
// from it.
data Reading { from_tail: F64, from_head: F64, foam: List<F64> }

fn Strip.read(self, river: River, scale: F64) -> Reading {
  period = river.figure.period() * scale
  emblems = @emblems(river.emblem()).map(distance => distance / period)

  // The head is on the right, and the repeats keep their spacing round every bend.
  expect @sections[0].center.x < @sections[@sections.size - 1].center.x
  expect emblems.size > 0 and emblems.all(other => shift(emblems[0], other).abs() < 0.01)
  foam = @streaks().map(distance => distance / period - emblems[0])
  Reading { from_tail: emblems[0], from_head: emblems[0] - @length() / period, foam }
}

data Sighting { body: Reading, lake: Reading?, passer: Reading? }

fn sight(frame: Drawing, river: River) -> Sighting {
  strips = strips_in(frame)
  own = strips.filter(strip => strip.ground == river.palette.ground)
  others = strips.filter(strip => strip.ground != river.palette.ground)

  // A river in two pieces would have a ribbon too many.
  expect 1 <= own.size <= 2 and others.size <= 1
  Sighting {
    body: own[own.size - 1].read(river, 1.0),
    lake: own[..own.size - 1].first().map(lake => {
      lake.read(river, lake.length() / river.figure.oxbow().ribbon.length)
    }),
    passer: others.first().map(passer => passer.read(river.stranger(), 0.5)),
  }
}

// A pattern that moved more than half a repeat would be seen to go backward, as `shift` has it.
fn expect_downstream(before: Reading?, after: Reading?) {
  (some(from), some(to)) = (before, after) else return
  expect shift(from.from_tail, to.from_tail) > 0.02
  expect shift(from.from_head, to.from_head) > 0.02
}

fn expect_flow(frames: [Drawing], river: River, loops: Bool) -> List<Sighting> {
  seen = frames.map(frame => sight(frame, river))
  for frame in 1..if loops { seen.size + 1 } else { seen.size } {
    (before, after) = (seen[frame - 1], seen[frame % seen.size])
    expect_downstream(before.body, after.body)
    expect_downstream(before.lake, after.lake)
    expect_downstream(before.passer, after.passer)
  }

  seen
}

// Returns a river of this figure, which nods ahead a stranger of the same.
fn river_and_stranger_with(figure: Figure) -> River {
  var river = River { ..river_with(figure), crackle_seed: 0 }
  while river.stranger().figure != figure { river.crackle_seed += 1 }
  river
}

test "the pattern runs downstream on the river, on its lake and on the river that passes" {
  (river, act) = (river_and_stranger_with(each(every_figure())), each(Act.all))
  for frame, seen in expect_flow(sprite.frames(river, act), river, act.loops) {
    pose = act.pose(river.figure, frame)
    expect (seen.lake is none) == (pose.lake is none)
    expect (seen.passer is none) == (pose.passer is none)
  }
}

fn Strip.runs_between(self, from: Point, to: Point) -> Bool {
  (first, last) = (@sections[0].center, @sections[@sections.size - 1].center)
  (first - from).length() < 1e-6 and (last - to).length() < 1e-6
}

// The tests in acts.tests judge poses, so this carries them over to what's drawn.
test "a frame draws its pose's whole ribbon, and its lake where the pose has it" {
  (river, act) = (river_and_stranger_with(each(every_figure())), each(Act.all))
  oxbow = river.figure.oxbow().ribbon
  horns = [0.0, oxbow.length].map(end => oxbow.at(end, 0.0) - river.figure.lake_center())
  for index, frame in sprite.frames(river, act) {
    (pose, strips) = (act.pose(river.figure, index), strips_in(frame))
    drawn = strips[strips.size - 1].sections
    posed = river.figure.body(pose.course, pose.pinch, pose.flare).sections
    expect drawn.size == posed.size
    for at, section in posed {
      expect (drawn[at].center - section.center).length() < 1e-6
      expect (drawn[at].to_bank - section.to_bank).length() < 1e-6
    }

    some(lake) = pose.lake else continue
    (from, to) = (lake.placement.apply(horns[0]), lake.placement.apply(horns[1]))
    expect strips[strips.size - 2].runs_between(from, to)
  }
}

// The cloth runs downstream, so foam that keeps its place beside the cloth does too.
fn expect_foam_keeps_pace(readings: [Reading]) {
  places = readings.first()?.foam else return
  for reading in readings {
    expect reading.foam.size > 0
    expect reading.foam.all(streak => places.any(place => shift(place, streak).abs() < 0.01))
  }
}

test "the foam in the shallows keeps pace with the cloth" {
  river = river_and_stranger_with(each(every_figure()))
  seen = sprite.frames(river, each(Act.all)).map(frame => sight(frame, river))
  expect_foam_keeps_pace(seen.map(sighting => sighting.body))
  expect_foam_keeps_pace(seen.filter_map(sighting => sighting.lake))
  expect_foam_keeps_pace(seen.filter_map(sighting => sighting.passer))
}

// Returns how far out the inner of the two rings round the spring is, in spaces between rings.
fn ripple_in(frame: Drawing) -> F64 {
  strips = strips_in(frame)
  spring = strips[strips.size - 1].sections[0].center
  radii = frame.marks.filter_map(mark => {
    radius = (mark.points[0] - spring).length()
    is_ring =
      mark.points.size > 8 and mark.points.all(at => (at - spring).length().is_near(radius, 1e-6))
    if mark.color == cream and is_ring { radius } else { none }
  })

  [inner, outer] = radii.sorted() else panic("the spring doesn't have two rings")
  inner / (outer - inner)
}

test "ripples spread out from the spring, and never drain into it" {
  river = river_and_stranger_with(each(every_figure()))
  ripples = sprite.frames(river, each(Act.all)).map(frame => ripple_in(frame))
  for frame in 1..ripples.size { expect shift(ripples[frame - 1], ripples[frame]) > 0.02 }
}

test "the pattern runs downstream all through a story, from one act into the next" {
  name = each("Kofi", "Yaw")
  _ = expect_flow(scenes.play(name, 1, none).panels[0].frames, River.named(name, 1), false)
}

test "the pattern runs downstream through a sheet, in reading order" {
  frames = sheet.sheet("Esi", 1).panels.map(panel => panel.frames[0])
  _ = expect_flow(frames, River.named("Esi", 1), false)
}

test "the pattern runs downstream for everyone in a queue, wherever their loop starts" {
  names: List<Text> = ["Ama", "Kofi", "Esi", "Yaw", "Abena"]
  picture = scenes.queue(names, 1)
  for place, name in names {
    _ = expect_flow(picture.panels[place].frames, River.named(name, 1), true)
  }
}

// Returns a part's frames, and the one that follows them.
fn frames_of(river: River, part: Part) -> List<Drawing> {
  List.filled_by(part.frames + 1, frame => sprite.frame_of_part(river, part, frame))
}

test "the pattern runs downstream in every part of a procession, and the foam keeps pace" {
  river = river_and_stranger_with(each(every_figure()))
  seen = expect_flow(frames_of(river, each(Part.all)), river, false)
  expect seen.all(sighting => sighting.passer is none)
  expect_foam_keeps_pace(seen.map(sighting => sighting.body))
}

// On the page, a river's own speed adds to its current's.
test "a river never travels so fast that its pattern seems to go backward" {
  (river, part) =
    (river_and_stranger_with(each(every_figure())), each(Part.shuffle, :pass, :enter, :enter_ahead))
  bodies = frames_of(river, part).map(frame => strips_in(frame).last() else panic("no river"))
  for frame in 0..32 {
    (before, after) = (bodies[frame % part.frames], bodies[frame % part.frames + 1])
    slid = point(F64(part.slide(frame + 1) - part.slide(frame)), 0.0)
    (head, reach) = (before.sections[before.sections.size - 1].center, river.figure.period() / 2.0)
    moved = after.anchors(river.emblem()).map(at => at + slid)
    for at in before.anchors(river.emblem()) {
      // These ones are tucked into the tail, or about to leave at the head.
      if (at - before.sections[0].center).length() < 8.0 or (at - head).length() < reach {
        continue
      }

      next = moved.min_by(next => (next - at).length()) else panic("the pattern vanished")
      expect (next - at).length() < reach and next.x > at.x
    }
  }
}
