// Looks for a river's motif, or for holes, in a finished sea. It knows nothing of waves or seats,
// so that it can't share a mistake with the code that draws them.
import ./drawing { Color, Drawing, Extent, Mark, color }
import ./dyes { cotton }
import ./geometry { Placement, point, whole }
import ./ppm { Canvas }
import ./river { River }

// The radius in pixels below which nobody could make out a motif.
const smallest_motif = 8.0

// Rounding can move a channel by one level.
pub fn is_near_color(a: Color, b: Color) -> Bool {
  pairs = [(a.red, b.red), (a.green, b.green), (a.blue, b.blue)]
  pairs.all(((one, other)) => (Int(one) - Int(other)).abs() <= 1)
}

// Returns where the emblem stands, if these marks begin with an upright copy of it.
fn copy_at_start(marks: [Mark], emblem: Drawing) -> Placement? {
  is_alike = every at in 0..emblem.marks.size {
    marks[at].color == emblem.marks[at].color
      and marks[at].points.size == emblem.marks[at].points.size
  }

  if not is_alike { return none }
  (drawn, original) = (marks[0].points, emblem.marks[0].points)
  scale = (drawn[1] - drawn[0]).length() / (original[1] - original[0]).length()
  placement = Placement { at: drawn[0] - original[0] * scale, scale }
  for at, mark in emblem.marks {
    for index, local in mark.points {
      if (placement.apply(local) - marks[at].points[index]).length() > 1e-6 { return none }
    }
  }

  placement
}

// Compares the pixels in the emblem's disc with those of the emblem alone, on its river's ground.
fn is_in_plain_view(canvas: Canvas, guest: River, placement: Placement) -> Bool {
  (center, radius) = (placement.at, placement.scale)
  (left, top) = (whole(center.x - radius), whole(center.y - radius))
  side = whole(2.0 * radius) + 2
  if left < 0 or top < 0 or left + side > canvas.extent.width or top + side > canvas.extent.height {
    return false
  }

  at = center - point(F64(left), F64(top))
  var alone = Drawing {}
  alone.place(guest.emblem(), Placement { at, scale: radius })
  expected = ppm.paint(alone, Extent { width: side, height: side }, guest.palette.ground)
  every y in 0..side {
    every x in 0..side {
      (point(F64(x) + 0.5, F64(y) + 0.5) - at).length() > radius
        or is_near_color(canvas.pixel(left + x, top + y), expected.pixel(x, y))
    }
  }
}

// Crackle is meant to run over the motifs.
fn is_crackle(mark: Mark) -> Bool {
  mark.color.opacity < 1.0 and mark.style is :line(width) and width < 1.0
}

// Returns where a river's motif is drawn upright, whether or not it can be seen.
pub fn copies_in(marks: [Mark], guest: River) -> List<Placement> {
  emblem = guest.emblem()
  var copies = List<Placement>()
  for start in 0..=marks.size - emblem.marks.size {
    if copy_at_start(marks[start..], emblem) is some(placement) { copies.push(placement) }
  }

  copies
}

// Returns how often each name's motif is whole, upright, uncovered and in its own dyes.
pub fn counts_in(sea: Drawing, extent: Extent, names: [Text], seed: Int) -> List<Int> {
  marks = sea.marks.filter(mark => not is_crackle(mark))
  canvas = ppm.paint(Drawing { marks }, extent, cotton)
  names.map(name => {
    guest = River.named(name, seed)
    copies_in(marks, guest).count(placement => {
      placement.scale >= smallest_motif and is_in_plain_view(canvas, guest, placement)
    })
  })
}

pub fn missing_from(sea: Drawing, extent: Extent, names: [Text], seed: Int) -> List<Text> {
  var missing = List<Text>()
  for index, count in counts_in(sea, extent, names, seed) {
    if count == 0 { missing.push(names[index]) }
  }

  missing
}

// Four waves meet at a point. A pixel there may be half under each, which leaves a sixteenth bare.
const most_bare_levels = 256 / 16

// Paints the sea on black and on white, which only look different where the ground shows through.
pub fn has_holes(sea: Drawing, extent: Extent, left: Size) -> Bool {
  dark = ppm.paint(sea, extent, color(0x000000))
  light = ppm.paint(sea, extent, color(0xffffff))
  any y in 0..extent.height {
    any x in left..extent.width {
      Int(light.pixel(x, y).red) - Int(dark.pixel(x, y).red) > most_bare_levels
    }
  }
}
