// Watches finished frames, as a viewer would. The tests beside sprite.stet hand it their own cloth
// and beats, so they can't see a slip in how a frame, a queue or a story is put together.
import ./acts { Act }
import ./drawing { Color, Drawing, Mark }
import ./every_figure { every_figure }
import ./figure { Figure }
import ./geometry { Point }
import ./river { River }
import ./scenes
import ./sheet
import ./sprite

// A ribbon as it's drawn. `middle` runs from its tail to its head, in steps of the same length.
data Strip { ground: Color, middle: List<Point>, print: List<Mark> }

// Nothing but a ribbon's banks has this many points.
const fewest_bank_points = 150

fn strip_at(marks: [Mark], start: Size) -> Strip {
  banks = marks[start].points
  middle = List.filled_by(banks.size / 2, at => banks[at].mix(banks[banks.size - 1 - at], 0.5))
  after = marks[start + 1..]
  end = after.find_where(mark => mark.points.size > banks.size) else panic("it has no outline")
  Strip { ground: marks[start].color, middle, print: after[..end] }
}

fn strips_in(frame: Drawing) -> List<Strip> {
  var strips = List<Strip>()
  for index, mark in frame.marks {
    if mark.style is :fill and mark.points.size >= fewest_bank_points {
      strips.push(strip_at(frame.marks, index))
    }
  }

  strips
}

fn Strip.step(self) -> F64 { (@middle[1] - @middle[0]).length() }
fn Strip.length(self) -> F64 { @step() * F64(@middle.size - 1) }

// Returns how far downstream of the tail a point is.
fn Strip.distance_to(self, at: Point) -> F64 {
  index = @middle[..@middle.size - 1].find_min_by(center => (center - at).length_squared())
    else panic("it has no middle")
  way = (@middle[index + 1] - @middle[index]).normalize_or_zero()
  F64(index) * @step() + (at - @middle[index]).dot(way)
}

// Returns how far downstream each whole emblem is, by a point near the middle of the ribbon.
fn Strip.emblems(self, emblem: Drawing) -> List<F64> {
  marks = emblem.marks
  anchor = marks.find_min_by(mark => mark.points[0].y.abs()) else panic("the emblem is empty")
  var found = List<F64>()
  for start in 0..=@print.size - marks.size {
    if every at in 0..marks.size { @print[start + at].color == marks[at].color } {
      found.push(@distance_to(@print[start + anchor].points[0]))
    }
  }

  // Cloth that hangs over an end is tucked in there.
  found.filter(distance => @step() < distance < @length() - @step())
}

// Returns the shortest way from one place in the pattern to another, in repeats.
fn shift(from: F64, to: F64) -> F64 { (to - from + 0.5).floor_mod(1.0) - 0.5 }

// Where an emblem is, in repeats downstream of each end.
data Reading { from_tail: F64, from_head: F64 }

fn Strip.read(self, river: River, scale: F64) -> Reading {
  period = river.figure.period() * scale
  emblems = @emblems(river.emblem()).map(distance => distance / period)

  // The head is on the right, and the repeats keep their spacing round every bend.
  expect @middle[0].x < @middle[@middle.size - 1].x
  expect emblems.size > 0 and emblems.all(other => shift(emblems[0], other).abs() < 0.01)
  Reading { from_tail: emblems[0], from_head: emblems[0] - @length() / period }
}

data Sighting { body: Reading, lake: Reading?, passer: Reading? }

fn sight(frame: Drawing, river: River) -> Sighting {
  strips = strips_in(frame)
  own = strips.filter(strip => strip.ground == river.palette.ground)
  others = strips.filter(strip => strip.ground != river.palette.ground)

  // A river in two pieces would have a ribbon too many.
  expect 1 <= own.size <= 2 and others.size <= 1
  Sighting {
    body: own[own.size - 1].read(river, 1.0),
    lake: own[..own.size - 1].first().map(lake => {
      lake.read(river, lake.length() / river.figure.oxbow().ribbon.length)
    }),
    passer: others.first().map(passer => passer.read(river.stranger(), 0.5)),
  }
}

// A pattern that moved more than half a repeat would be seen to go backward, as `shift` has it.
fn expect_downstream(before: Reading?, after: Reading?) {
  (some(from), some(to)) = (before, after) else return
  expect shift(from.from_tail, to.from_tail) > 0.02
  expect shift(from.from_head, to.from_head) > 0.02
}

fn expect_flow(frames: [Drawing], river: River, loops: Bool) -> List<Sighting> {
  seen = frames.map(frame => sight(frame, river))
  for frame in 1..if loops { seen.size + 1 } else { seen.size } {
    (before, after) = (seen[frame - 1], seen[frame % seen.size])
    expect_downstream(before.body, after.body)
    expect_downstream(before.lake, after.lake)
    expect_downstream(before.passer, after.passer)
  }

  seen
}

// Returns a river of this figure, which nods ahead a stranger of the same.
fn river_with(figure: Figure) -> River {
  var river = River { ..River.named("Ama", 0), figure, crackle_seed: 0 }
  while river.stranger().figure != figure { river.crackle_seed += 1 }
  river
}

test "the pattern runs downstream on the river, on its lake and on the river that passes" {
  (river, act) = (river_with(each(every_figure())), each(Act.all))
  for frame, seen in expect_flow(sprite.frames(river, act), river, act.loops) {
    pose = act.pose(river.figure, frame)
    expect (seen.lake is none) == (pose.lake is none)
    expect (seen.passer is none) == (pose.passer is none)
  }
}

test "it runs downstream all through a story, from one act into the next" {
  name = each("Kofi", "Yaw")
  _ = expect_flow(scenes.play(name, 1, none).panels[0].frames, River.named(name, 1), false)
}

test "it runs downstream through a sheet, in reading order" {
  frames = sheet.sheet("Esi", 1).panels.map(panel => panel.frames[0])
  _ = expect_flow(frames, River.named("Esi", 1), false)
}

test "it runs downstream for everyone in a queue, wherever their loop starts" {
  names: List<Text> = ["Ama", "Kofi", "Esi", "Yaw", "Abena"]
  picture = scenes.queue(names, 1)
  for place, name in names {
    _ = expect_flow(picture.panels[place].frames, River.named(name, 1), true)
  }
}
