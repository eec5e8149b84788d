// Draws one wave. Every sea is a cloth of these, which overlap like fish scales, and every other
// row of them carries motifs.
import math { pi }
import ./drawing { Color, Drawing }
import ./dyes { cream, deep_blue, indigo, mid_blue, pale_blue }
import ./geometry { Placement, Point, heading, oval, point }
import ./motifs { dot }
import ./river { River }

const middle = point(0.0, 0.0)

// A wave's `stretch` is how many times wider and taller it is than this one, and is 1 or more.
const round = point(1.0, 1.0)

// Paints one of a wave's bands, over the larger ones. A dot is a true circle and is short in SVG,
// but it can't be stretched, so an oval is a polygon. Drawing round waves as polygons too would
// change the bytes of the 512x512 tile and of every shore.
fn add_band(edit wave: Drawing, radius: F64, stretch: Point, dye: Color) {
  if stretch == round {
    dot(edit wave, middle, radius, dye)
  } else {
    wave.fill(oval(middle, radius * stretch.x, radius * stretch.y, 64), dye)
  }
}

// A round wave is a disc of radius 1, whose lower corners the next row covers.
fn blank_wave(stretch: Point) -> Drawing {
  var wave = Drawing {}
  add_band(edit wave, 1.0, stretch, indigo)

  // Three later waves meet at its foot, where the smoothed edges of ovals would leave a pinhole.
  if stretch != round { dot(edit wave, point(0.0, stretch.y), 0.25, indigo) }
  wave
}

pub fn plain_wave(stretch: Point = round) -> Drawing {
  var wave = blank_wave(stretch)
  for (radius, dye) in [(0.95, pale_blue), (0.87, mid_blue), (0.62, indigo), (0.57, deep_blue)] {
    add_band(edit wave, radius, stretch, dye)
  }

  for index in 0..11 {
    dot(edit wave, heading(-pi * F64(index) / 10.0) * 0.745 * stretch, 0.04, cream)
  }

  for radius in [0.42, 0.24] {
    wave.line(oval(middle, radius * stretch.x, radius * stretch.y, 32), mid_blue, 0.06)
  }

  dot(edit wave, middle, 0.08, pale_blue)
  wave
}

// The emblem is turned back by the angle at which the wave will be placed, so that it stays
// upright. It moves with a stretch, but keeps its shape.
pub fn guest_wave(guest: River, angle: F64 = 0.0, stretch: Point = round) -> Drawing {
  var wave = blank_wave(stretch)
  for (radius, dye) in [(0.95, cream), (0.89, indigo), (0.85, guest.palette.ground)] {
    add_band(edit wave, radius, stretch, dye)
  }

  for side in [-1.0, 1.0] {
    dot(edit wave, point(0.66 * side, -0.2) * stretch, 0.06, indigo)
  }

  dot(edit wave, point(0.0, 0.42) * stretch, 0.06, indigo)
  at = point(0.0, -0.26) * stretch
  wave.place(guest.emblem(), Placement { at, scale: 0.53, angle: -angle })
  wave
}
