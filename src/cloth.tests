import ./course { Course, bend }
import ./drawing { color }
import ./motifs { Motif }

const palette = Palette { ground: color(0xff0000), bold: color(0x00ff00), bright: color(0x0000ff) }

// It runs up x = 0, round (30, 30) and down x = 60, and is 20 wide.
fn hairpin() -> Ribbon {
  bends: List<course.Bend> = [bend(0.0, 130.0, 0.0), bend(30.0, 0.0, 30.0), bend(60.0, 130.0, 0.0)]
  line = Course { bends }.line()
  Ribbon.along(line, 0.0, line.length(), _ => 10.0)
}

fn distance_from_hairpin(at: Point) -> F64 {
  if at.y < 30.0 { return ((at - point(30.0, 30.0)).length() - 30.0).abs() }
  min(at.x.abs(), (at.x - 60.0).abs())
}

test "the print stays between the banks, all round a bend" {
  cloth = Cloth.new(palette, each(Motif.all).emblem(palette, 8), each(Trim.all), 1)
  for mark in cloth.dress(hairpin(), Lay { start: 7.0, period: 60.0 }).marks {
    for index in 1..mark.points.size {
      expect distance_from_hairpin(mark.points[index].mix(mark.points[index - 1], 0.5)) < 10.1
    }
  }
}

test "an arrow in the print points downstream, on both sides of a bend" {
  var repeat = Drawing {}
  repeat.line(polygon([(1.0, 0.0), (2.0, 0.0)]), cream, 0.1)
  marks = Cloth { ground: indigo, repeat }.dress(hairpin(), Lay { start: 0.0, period: 50.0 }).marks
  arrows = marks.filter(mark => mark.color == cream).map(mark => mark.points[1] - mark.points[0])
  expect arrows.size == 6
  expect (arrows[0] - point(0.0, -10.0)).length() < 1e-6
  expect arrows[2].x > 0.0
  expect (arrows[5] - point(0.0, 10.0)).length() < 1e-6
}

test "moving the cloth by whole repeats changes nothing" {
  cloth = Cloth.new(palette, Motif.fish.emblem(palette, 5), :beads, 1)
  expect cloth.dress(hairpin(), Lay { start: 8.0, period: 64.0 })
    == cloth.dress(hairpin(), Lay { start: 8.0 + 64.0 * each(-3.0, 1.0, 9.0), period: 64.0 })
}
