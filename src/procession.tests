// Most of these watch the finished picture, as a viewer would, and know only the timetable's text.
import ./cloth
import ./drawing { Drawing, Mark, assemble }
import ./face { Crown, Habit }
import ./geometry { Point, point, whole }
import ./motifs
import ./ribbon_search { fewest_bank_points, find_ribbons }
import ./samples { every_figure }
import ./sea_search { copies_in, missing_from }
import ./svg

const seed = 3

// With that seed, each of these has another ground, by which a river can be told from the rest.
const family: List<Text> =
  "Ama Kofi Esi Abena Kwame Efua Akua Kwesi Nia Noor Otto Pia".words().map(name => { "{name}" })

expect Set.of(family.map(name => ground_of(name))).size == 12

fn ground_of(name: Str) -> (u8, u8, u8) {
  ground = River.named(name, seed).palette.ground
  (ground.red, ground.green, ground.blue)
}

fn timetable_of(count: Size, ahead: [Size]) -> Timetable {
  Timetable(family[..count], ahead.map(guest => family[guest])) catch _ { panic("it's refused") }
}

// Between them, these have every kind of step after every other that it can follow.
fn processions() -> List<Timetable> {
  [timetable_of(1, []), timetable_of(3, [2]), timetable_of(12, [1, 2, 5, 11])]
}

// Returns the first frame of the step in which the timetable says that this name enters.
fn entry_of(timetable: Timetable, name: Str) -> Int {
  text = timetable.text()
  line = text.lines().first_where(line => line.ends_with(" {name} enters")) else panic("it's left")
  line.cut(' ').0.to_int() else panic("a line starts with its frame")
}

// A river's head and tail, and the middle of its lake.
data Sighting { head: Point, tail: Point, lake: Point? }

fn sight(drawing: Drawing, river: River) -> Sighting? {
  ribbons = find_ribbons(drawing.marks)
    .map(index => drawing.marks[index])
    .filter(mark => mark.color == river.palette.ground)

  body = (try ribbons.last()).points
  expect ribbons.size <= 2
  lake = ribbons[..ribbons.size - 1].first().map(lake => lake.points[lake.points.size / 4])
  Sighting { head: body[body.size / 2], tail: body[0], lake }
}

// Returns where a river is in each frame. It's never in two places at once.
fn follow(moving: Picture, river: River) -> List<Sighting?> {
  var seen: List<Sighting?> = List.filled(moving.cutouts[0].track.size, none)
  for cutout in moving.cutouts {
    local = sight(cutout.drawing, river) else continue
    for frame, offset in cutout.track {
      by = offset.map(at => point(F64(at.x), F64(at.y))) else continue
      expect seen[frame] is none
      seen[frame] = Sighting {
        head: local.head + by,
        tail: local.tail + by,
        lake: local.lake.map(at => at + by),
      }
    }
  }

  seen
}

fn shore_of(picture: Picture) -> F64 { F64(picture.extent.width - bay.extent.width) }

test "everyone comes in from the left or is there at first, only goes forward, and ends in the sea" {
  timetable = each(processions())
  moving = picture(timetable, seed, none)
  expect moving.cutouts.all(cutout => cutout.track.size == timetable.last_frame() + 1)
  for place, name in timetable.names {
    (seen, entry) = (follow(moving, River.named(name, seed)), entry_of(timetable, name))
    first = seen.find_where(sighting => sighting is not none) else panic("it's never seen")
    path = seen.filter_map(sighting => sighting)
    expect first + path.size == entry + 32 and seen[entry + 32..].all(later => later is none)
    if place < 4 {
      expect first == 0
        and whole(path[0].head.x / 384.0) == min(timetable.names.size, 4) - 1 - place
    } else {
      expect path[0].head.x + face.head_radius < 0.0
    }

    for frame in 1..path.size {
      (before, after) = (path[frame - 1], path[frame])
      for step in [after.head - before.head, after.tail - before.tail] {
        expect step.x > -1e-6 and step.length() < face.head_radius
      }

      if (before.lake, after.lake) is (some(from), some(to)) { expect (to - from).length() < 30.0 }
    }

    last = path[path.size - 1]
    expect path[entry - first].head.x + face.head_radius < shore_of(moving)
    expect last.tail.x - 18.0 > shore_of(moving) + F64(bay.covers_from) and last.lake is none
    expect path.all(at => (at.lake?.x else 0.0) + 50.0 < shore_of(moving))
  }
}

test "it's the relative who comes past, while the front river stays where it is" {
  moving = picture(timetable_of(3, [2]), seed, none)
  [front, passer] = family[1..3].map(name => {
    follow(moving, River.named(name, seed))[96..=128].filter_map(seen => seen?.head.x)
  }) else panic("there are two")

  expect front.all(x => x.is_near(front[0], 1e-6))
  expect passer[0] < front[0] and passer[32] > front[32] + 2.0 * face.head_radius
}

test "in every frame, the sea has everyone who has gone in, and nobody who isn't yet in the water" {
  timetable = each(processions())
  moving = picture(timetable, seed, none)
  for name in timetable.names {
    (river, entry) = (River.named(name, seed), entry_of(timetable, name))
    dyed = moving.cutouts.filter(cutout => copies_in(cutout.drawing.marks, river).size > 0)
    for frame, seen in follow(moving, river) {
      is_shown = dyed.any(cutout => cutout.track[frame] is not none)
      if frame >= entry + 32 { expect is_shown }
      if frame <= entry or (seen is some(at) and at.head.x < shore_of(moving)) {
        expect not is_shown
      }
    }
  }
}

test "a river that's going in leaves the others' motifs in plain view" {
  timetable = timetable_of(12, [1, 2, 5, 11])
  entry = entry_of(timetable, family[each(10, 11)])
  frame = entry + each(0, 14, 22, 32)
  still = picture(timetable, seed, frame)
  yet_to_go = family.filter(name => entry_of(timetable, name) + 32 > frame)
  missing = missing_from(assemble(still.cutouts, 0), still.extent, family, seed)
  expect missing.all(name => yet_to_go.has(name))
}

test "the last frame has nothing but the sea" {
  timetable = each(processions())
  last = picture(timetable, seed, timetable.last_frame())
  marks = assemble(last.cutouts, 0).marks
  expect marks.all(mark => mark.points.size < fewest_bank_points)
  expect marks.all(mark => mark.points.all(at => at.x > shore_of(last)))
}

test "a still is exactly that frame of the moving picture" {
  timetable = timetable_of(5, [1])
  moving = picture(timetable, seed, none)
  for frame in List.filled_by(timetable.last_frame() / 5, index => 5 * index)
      + [timetable.last_frame()] {
    still = picture(timetable, seed, frame)
    expect still.extent == moving.extent and still.backdrop == cotton
    expect assemble(still.cutouts, 0) == assemble(moving.cutouts, frame)
  }
}

// The top and the bottom of the ink in each column, for columns that are this wide.
const column_width = 4
type Outline = Map<Int, (F64, F64)>

fn widen(edit outline: Outline, mark: Mark, slide: Int) {
  margin = if mark.style is :line(width) { width / 2.0 } else { 0.0 }
  for index, from in mark.points {
    to = mark.points[min(index + 1, mark.points.size - 1)]
    (low, high) = (from.min(to) + point(F64(slide), 0.0), from.max(to) + point(F64(slide), 0.0))
    width = F64(column_width)
    for column in whole((low.x - margin) / width)..=whole((high.x + margin) / width) {
      // A line's ends are round.
      beyond = max(max(low.x - F64(column + 1) * width, F64(column) * width - high.x), 0.0)
      reach = max(margin * margin - beyond * beyond, 0.0).sqrt()
      edit span = outline.get_or_insert(column, (low.y, high.y))
      span = (min(span.0, low.y - reach), max(span.1, high.y + reach))
    }
  }
}

// Returns an outline that holds a river of any figure, crown and habit, along with its lake.
fn outline_of_any(part: Part, time: Size) -> Outline {
  var outline = Outline()
  for index, figure in every_figure() {
    (crown, habit) = (Crown.all[index % Crown.all.size], Habit.all[index % Habit.all.size])
    river = River { ..River.named("Ama", 0), figure, crown, habit }
    for mark in sprite.frame_of_part(river, part, time % part.frames).marks {
      widen(edit outline, mark, part.slide(time))
    }
  }

  outline
}

test "no river touches another or its lake, or is cut off above or below, whatever their shapes" {
  time = each(0..32)
  outlines = Part.all.map(part => outline_of_any(part, time))
  for step in timetable_of(12, [1, 2, 5, 11]).steps {
    var taken = Map<Int, List<(F64, F64)>>()
    for index in 0..step.queue.size {
      now = role(step.action, index)
      for column, (top, bottom) in outlines[Int(now.part)] {
        expect top + F64(lane_top) > 0.0 and bottom + F64(lane_top) < F64(bay.extent.height)
        edit spans = taken.get_or_insert(column - now.place * cell.width / column_width, [])
        expect spans.all(other => other.1 < top or bottom < other.0)
        spans.push((top, bottom))
      }
    }
  }
}

fn bytes_in(timetable: Timetable, rivers: [River], frames: [Size]) -> Size {
  svg.encode(film(timetable, rivers, frames)).size
}

// Returns whichever of these rivers takes the most bytes to draw.
fn heaviest(rivers: [River]) -> River {
  rivers.max_by(river => bytes_in(timetable_of(1, []), [river], [8, 20, 26]))
    else panic("there's none")
}

test "the SVG takes under 8 MB for each name, even in the busiest cloth" {
  var river = River { ..River.named("Ama", 0), petals: 8 }
  river = heaviest(motifs.Motif.all.map(motif => River { ..river, motif }))
  river = heaviest(cloth.Trim.all.map(trim => River { ..river, trim }))
  river = heaviest(Crown.all.map(crown => River { ..river, crown }))
  river = heaviest(every_figure().map(figure => River { ..river, figure }))

  // In the last of these, everyone but the first has every part that one river can have.
  timetable = each(timetable_of(1, []), timetable_of(2, [1]), timetable_of(4, [3]))
  frames: List<Size> = List.filled_by(timetable.last_frame() + 1, frame => frame)
  count = timetable.names.size
  expect bytes_in(timetable, List.filled(count, river), frames) < count * 8_000_000
}
