// A river's build, and the key shapes that its poses move between. Places are in pixels of a cell.
import ./course { Course, Line, bend }
import ./drawing { Extent }
import ./geometry { Point, ease, mix, point, swell }
import ./ribbon { Ribbon }

pub const cell = Extent { width: 384, height: 288 }

pub table Girth | half_width: F64 {
  slender       | 14.0
  middling      | 15.5
  stout         | 17.0
}

// How far below its neck the center of the deep bend hangs.
pub table Depth | drop: F64 {
  shallow       | 74.0
  deep          | 84.0
}

// How far downstream of its neck that center hangs.
pub table Lean | shift: F64 {
  back         | -6.0
  upright      | 0.0
  forward      | 6.0
}

// There are few enough figures for the tests to try every frame of each.
pub data Figure { girth: Girth, depth: Depth, lean: Lean }

const tail = bend(21.0, 134.0, 0.0)
const head = bend(338.0, 126.0, 0.0)
const neck = point(194.0, 80.0)

// The bend that becomes a lake.
const deep_bend = 4
const lake_radius = 39.0

// The lake takes exactly this many repeats with it, so the rest of the pattern doesn't jump.
pub const repeats_per_lake = 3

// Every act starts from this shape.
pub fn Figure.resting(self) -> Course {
  bends: List<course.Bend> = [
    tail,
    bend(52.0, 117.0, 24.0),
    bend(95.0, 140.0, 30.0),
    bend(142.0, 110.0, 32.0),
    bend(neck.x + @lean.shift, 103.0 + @depth.drop / 2.0, 30.0),
    bend(246.0, 112.0, 32.0),
    bend(296.0, 140.0, 30.0),
    head,
  ]

  Course { bends }
}

// The deepest shape, in which the banks meet at the neck of the deep bend.
pub fn Figure.gathered(self) -> Course {
  half_neck = @girth.half_width + 0.5
  bends: List<course.Bend> = [
    tail,
    bend(43.0, 98.0, 18.0),
    bend(85.0, 146.0, 24.0),
    bend(neck.x - half_neck - 34.0, neck.y - 34.0, 34.0),
    bend(@lake_center().x, @lake_center().y + lake_radius, lake_radius),
    bend(neck.x + half_neck + 29.0, neck.y - 29.0, 29.0),
    bend(298.0, 142.0, 26.0),
    head,
  ]

  Course { bends }
}

// The same shape, once the water has taken the short way across the neck.
pub fn Figure.cut_off(self) -> Course {
  half_neck = @girth.half_width + 0.5
  var course = @gathered()
  course.bends[deep_bend] = bend(neck.x, neck.y + half_neck, half_neck)
  course
}

// At full stretch, with its head in the sea.
pub fn Figure.stretched(self) -> Course {
  @resting().moved((apex, along) => point(apex.x + 5.0 * along, 144.0 + 0.16 * (apex.y - 128.0)))
}

pub fn Figure.lake_center(self) -> Point { neck + point(@lean.shift, @depth.drop) }

// The length of one repeat of this river's cloth.
pub fn Figure.period(self) -> F64 {
  (@gathered().line().length() - @cut_off().line().length()) / F64(repeats_per_lake)
}

// Returns how far downstream of the tail the lake's two ends are, while it's still a bend.
fn lake_ends(line: Line) -> (F64, F64) {
  apex = line.distance_to_bend(deep_bend)
  (apex - 2.45 * lake_radius, apex + 2.45 * lake_radius)
}

// As `pinch` goes from 0 to 1, the ribbon narrows at the two places where the lake will part. As
// `flare` does, it widens toward the head, into an estuary.
pub fn Figure.body(self, course: Course, pinch: F64, flare: F64) -> Ribbon {
  line = course.line()
  (start, end) = lake_ends(line)
  Ribbon.along(line, 0.0, line.length(), distance => {
    waist = swell(start - 36.0, start + 24.0, distance) + swell(end - 24.0, end + 36.0, distance)
    taper = mix(0.3, 1.0, ease(-25.0, 75.0, distance))
    mouth = 1.0 + 0.5 * flare * ease(100.0, 280.0, distance)
    @girth.half_width * taper * mouth * (1.0 - 0.5 * pinch * waist)
  })
}

// The lake as it is when it parts, and how far upstream of the head it starts.
pub data Oxbow { ribbon: Ribbon, behind_head: F64 }

pub fn Figure.oxbow(self) -> Oxbow {
  line = @gathered().line()
  (start, end) = lake_ends(line)
  Oxbow {
    ribbon: Ribbon.along(line, start, end, _ => @girth.half_width),
    behind_head: line.length() - start,
  }
}
