// The emblems that a river wears. Each fits in a disc of radius 1, and faces downstream, along x.
import math { pi, tau }
import ./drawing { Color, Drawing }
import ./dyes { Palette, cream, indigo }
import ./geometry { Point, almond, arc, bow, circle, curve, heading, oval, point, polygon }

pub type Motif =
  | well
  | sun
  | flower
  | fish
  | cowrie
  | leaf
  | eye
  | snail
  | fan
  | swallow
  | lozenge
  | wheel

// How many petals, rays or ribs a motif has.
pub type Petals = Int where 5 <= it <= 8

pub const outline_width = 0.1

// The colors of a wax print are stamped after its indigo, and never quite line up with it.
const misprint = point(0.05, 0.04)

const middle = point(0.0, 0.0)

// Prints a patch of color with an indigo outline.
pub fn stamp(edit print: Drawing, shape: [Point], dye: Color) {
  print.fill(shape.map(at => at + misprint), dye)
  print.outline(shape, indigo, outline_width)
}

pub fn dot(edit print: Drawing, center: Point, radius: F64, dye: Color) {
  print.line([center, center], dye, 2.0 * radius)
}

fn spoke(index: Int, count: Int) -> F64 { tau * F64(index) / F64(count) }

// The ripples of a stone dropped in a well.
fn well(edit print: Drawing, palette: Palette, petals: Petals) {
  stamp(edit print, circle(middle, 0.92), palette.bold)
  for index in 0..2 * petals {
    dot(edit print, heading(spoke(index, 2 * petals)) * 0.71, 0.08, cream)
  }

  stamp(edit print, circle(middle, 0.5, 16), palette.bright)
  dot(edit print, middle, 0.2, indigo)
}

fn sun(edit print: Drawing, palette: Palette, petals: Petals) {
  corners = 2 * (petals + 3)
  rays = List.filled_by(corners, at => heading(spoke(at, corners)) * [0.93, 0.6][at % 2])
  stamp(edit print, rays, palette.bright)
  stamp(edit print, circle(middle, 0.42, 14), palette.bold)
  dot(edit print, middle, 0.15, cream)
}

fn flower(edit print: Drawing, palette: Palette, petals: Petals) {
  outline = curve(6 * petals, share => {
    heading(tau * share) * (0.58 + 0.35 * (pi * F64(petals) * share).cos().abs())
  })

  stamp(edit print, outline, palette.bold)
  for index in 0..petals {
    way = heading(spoke(index, petals))
    print.line([way * 0.4, way * 0.66], cream, 0.15)
  }

  stamp(edit print, circle(middle, 0.28, 10), palette.bright)
}

fn fish(edit print: Drawing, palette: Palette) {
  stamp(
    edit print,
    polygon([(-0.3, 0.0), (-0.78, -0.5), (-0.68, 0.0), (-0.78, 0.5)]),
    palette.bright,
  )
  stamp(
    edit print,
    polygon([(0.3, 0.0), (-0.15, -0.85), (-0.1, 0.0), (-0.15, 0.85)]),
    palette.bright,
  )
  stamp(edit print, almond(point(-0.5, 0.0), point(0.94, 0.0), 0.52), palette.bold)
  for x in [-0.35, -0.05] {
    print.line(arc(point(x, 0.0), 0.36, -0.8, 0.8, 4), cream, 0.1)
  }

  dot(edit print, point(0.55, -0.06), 0.15, cream)
  dot(edit print, point(0.57, -0.06), 0.08, indigo)
}

fn cowrie(edit print: Drawing, palette: Palette, petals: Petals) {
  stamp(edit print, oval(middle, 0.93, 0.8), palette.bold)
  stamp(edit print, oval(middle, 0.74, 0.52, 16), cream)
  print.line([point(-0.7, 0.0), point(0.7, 0.0)], indigo, 0.14)
  teeth = petals - 2
  for index in 0..teeth {
    x = F64(index) / F64(teeth - 1) - 0.5
    print.line([point(x, -0.2), point(x, 0.2)], indigo, 0.08)
  }
}

fn leaf(edit print: Drawing, palette: Palette) {
  (stalk, tip) = (point(-0.93, 0.0), point(0.93, 0.0))
  stamp(edit print, bow(stalk, point(-0.4, -1.5), tip), palette.bold)
  stamp(edit print, bow(stalk, point(-0.4, 1.5), tip), palette.bright)
  for (x, reach) in [(-0.7, 0.55), (-0.3, 0.48), (0.1, 0.3)] {
    print.line(polygon([(x + 0.3, -reach), (x, 0.0), (x + 0.3, reach)]), indigo, 0.08)
  }
}

fn eye(edit print: Drawing, palette: Palette, petals: Petals) {
  for index in 1..petals {
    lash = heading(spoke(index, 2 * petals)) * 0.9
    print.line([lash, -lash], indigo, outline_width)
  }

  stamp(edit print, almond(point(-0.93, 0.0), point(0.93, 0.0), 0.58), cream)
  stamp(edit print, circle(middle, 0.42, 14), palette.bold)
  dot(edit print, middle, 0.19, indigo)
}

fn snail(edit print: Drawing, palette: Palette) {
  stamp(edit print, circle(middle, 0.92), palette.bright)
  coil = curve(30, share => heading(1.8 * tau * share) * (0.04 + 0.66 * share))
  print.line(coil, indigo, 0.27)
  print.line(coil, palette.bold, 0.12)
}

fn fan(edit print: Drawing, palette: Palette, petals: Petals) {
  hinge = point(-0.8, 0.0)
  ribs = petals - 2
  for index in 0..ribs {
    from = 2.8 * (F64(index) / F64(ribs) - 0.5) * 1.2
    rim = arc(middle, 0.92, from, from + 3.36 / F64(ribs), 3)
    stamp(edit print, rim + [hinge], if index % 2 == 0 { palette.bold } else { cream })
  }

  stamp(edit print, circle(point(-0.62, 0.0), 0.28, 10), palette.bright)
}

fn swallow(edit print: Drawing, palette: Palette) {
  stamp(edit print, circle(middle, 0.92), cream)
  for side in [-1.0, 1.0] {
    wingtip = point(-0.3, 0.8 * side)
    leading = bow(point(0.42, 0.0), point(0.4, 0.6 * side), wingtip, 5)
    print.fill(leading + bow(wingtip, point(0.05, 0.35 * side), point(-0.1, 0.0), 4), indigo)
    print.fill(polygon([(0.1, 0.15 * side), (-0.82, 0.32 * side), (-0.4, 0.0), (0.1, 0.0)]), indigo)
  }

  print.fill(almond(point(-0.4, 0.0), point(0.84, 0.0), 0.19), indigo)
  dot(edit print, point(0.22, 0.0), 0.12, palette.bold)
}

fn lozenge(edit print: Drawing, palette: Palette) {
  for (radius, dye) in [(0.94, palette.bold), (0.58, cream), (0.26, palette.bright)] {
    stamp(edit print, circle(middle, radius, 4), dye)
  }

  for index in 0..4 {
    dot(edit print, heading(spoke(2 * index + 1, 8)) * 0.86, 0.1, indigo)
  }
}

fn wheel(edit print: Drawing, palette: Palette, petals: Petals) {
  print.fill(circle(middle, 0.97), indigo)
  for index in 0..petals {
    angle = spoke(index, petals)
    blade = almond(heading(angle) * 0.18, heading(angle + 0.6) * 0.88, 0.17)
    print.fill(blade, if index % 2 == 0 { cream } else { palette.bright })
  }

  dot(edit print, middle, 0.2, palette.bold)
}

pub fn Motif.emblem(self, palette: Palette, petals: Petals) -> Drawing {
  var print = Drawing {}
  match self {
    :well => well(edit print, palette, petals)
    :sun => sun(edit print, palette, petals)
    :flower => flower(edit print, palette, petals)
    :fish => fish(edit print, palette)
    :cowrie => cowrie(edit print, palette, petals)
    :leaf => leaf(edit print, palette)
    :eye => eye(edit print, palette, petals)
    :snail => snail(edit print, palette)
    :fan => fan(edit print, palette, petals)
    :swallow => swallow(edit print, palette)
    :lozenge => lozenge(edit print, palette)
    :wheel => wheel(edit print, palette, petals)
  }

  print
}

test "every emblem fits in its disc" {
  palette = Palette { ground: cream, bold: cream, bright: cream }
  emblem = each(Motif.all).emblem(palette, each(5..9))
  expect emblem.marks.all(mark => mark.points.all(at => at.length() <= 1.0))
}
