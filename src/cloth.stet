// A river's wax print. One repeat has an emblem and then a band of trim. In it, x runs downstream
// from 0 to `repeat_length`, and y runs across from -1 to 1.
import random
import ./crackle { crack }
import ./drawing { Color, Drawing, Mark }
import ./dyes { Palette, cream, indigo }
import ./geometry { Placement, Point, almond, bow, point, polygon, whole }
import ./motifs { dot, stamp }
import ./ribbon { Ribbon }

pub type Trim = chevrons | beads | scallops | checks | teeth | drops

const repeat_length = 5.0
const emblem_center = point(1.3, 0.0)
const trim_start = 2.75

// A longer edge would cut the corner of a bend.
const longest_edge = 0.25

pub const bank_width = 2.8

pub type Cloth { ground: Color, repeat: Drawing }

// Returns a band from bank to bank, whose middle is `lead` ahead of its ends.
fn chevron(x: F64, width: F64, lead: F64) -> List<Point> {
  polygon([(x, -1.0), (x + lead, 0.0), (x, 1.0)])
    + polygon([(x + width, 1.0), (x + width + lead, 0.0), (x + width, -1.0)])
}

fn crescent(x: F64, width: F64) -> List<Point> {
  bow(point(x, -1.0), point(x + 1.1, 0.0), point(x, 1.0))
    + bow(point(x + width, 1.0), point(x + width + 1.1, 0.0), point(x + width, -1.0))
}

// Draws trim from x = 0 to about 2.
fn Trim.band(self, palette: Palette) -> Drawing {
  var band = Drawing {}
  stripes = [palette.bold, cream, palette.bright]
  match self {
    :chevrons => for index, dye in stripes {
      stamp(edit band, chevron(0.5 * F64(index) - 0.1, 0.5, 0.7), dye)
    }
    :scallops => for index, dye in stripes {
      stamp(edit band, crescent(0.52 * F64(index), 0.52), dye)
    }
    :beads => {
      stamp(edit band, chevron(0.1, 1.9, 0.0), palette.bright)
      band.fill(chevron(0.55, 1.0, 0.0), indigo)
      for y in [-0.58, 0.0, 0.58] { dot(edit band, point(1.05, y), 0.2, cream) }
    }
    :checks => {
      stamp(edit band, chevron(0.1, 1.9, 0.0), palette.bright)
      for square in 0..9 by 2 {
        (x, y) = (0.1 + 0.633 * F64(square / 3), 0.667 * F64(square % 3) - 1.0)
        corners = polygon([(x, y), (x + 0.633, y), (x + 0.633, y + 0.666), (x, y + 0.666)])
        band.fill(corners, if square == 4 { palette.bold } else { indigo })
      }
    }
    :teeth => {
      band.fill(chevron(0.1, 1.9, 0.0), indigo)
      for (x, dye) in [(0.22, palette.bright), (1.08, cream)] {
        for y in [-0.46, 0.46] {
          band.fill(polygon([(x, y - 0.42), (x + 0.82, y), (x, y + 0.42)]), dye)
        }
      }
    }
    :drops => {
      stamp(edit band, almond(point(0.6, 0.0), point(2.2, 0.0), 0.3), palette.bright)
      for side in [-1.0, 1.0] {
        stamp(edit band, almond(point(-0.1, 0.75 * side), point(1.4, 0.5 * side), 0.26), cream)
      }

      dot(edit band, point(0.15, 0.0), 0.15, indigo)
    }
  }

  band
}

// Adds veins, and the pale specks that crumbs of wax leave.
fn add_crackle(edit repeat: Drawing, seed: u64) {
  var rng = random.new(seed)
  for index in 0..4 {
    start = point((F64(index) + rng.float()) / 4.0 * repeat_length, 1.6 * rng.float() - 0.8)
    for vein in crack(edit rng, start, 1.5) { repeat.line(vein, indigo.faded(0.6), 0.04) }
    speck = point([0.1, 2.5][index % 2] + 0.2 * rng.float(), [-0.7, 0.7][index / 2])
    dot(edit repeat, speck, 0.05 + 0.05 * rng.float(), cream)
  }
}

// Adds points along a mark's edges, so that they can bend.
fn softened(mark: Mark) -> Mark {
  corners = match mark.style {
    :fill => mark.points + [mark.points[0]]
    :line(_) => mark.points
  }

  var points: List<Point> = [corners[0]]
  for index in 1..corners.size {
    (from, to) = (corners[index - 1], corners[index])
    pieces = whole((to.x - from.x).abs() / longest_edge) + 1
    for piece in 1..=pieces { points.push(from.mix(to, F64(piece) / F64(pieces))) }
  }

  Mark { ..mark, points }
}

pub fn Cloth.new(palette: Palette, emblem: Drawing, trim: Trim, crackle_seed: u64) -> Cloth {
  var repeat = Drawing {}
  repeat.place(emblem, Placement { at: emblem_center, scale: 0.96 })
  repeat.place(trim.band(palette), Placement { at: point(trim_start, 0.0) })
  add_crackle(edit repeat, crackle_seed)
  Cloth {
    ground: palette.ground,
    repeat: Drawing { marks: repeat.marks.map(mark => softened(mark)) },
  }
}

// Where the repeats fall on a ribbon: one starts at the distance `start`, and each is `period`
// long.
pub data Lay { start: F64, period: F64 }

fn add_repeat(edit dressed: Drawing, repeat: Drawing, ribbon: Ribbon, lay: Lay) {
  stretch = lay.period / repeat_length
  for mark in repeat.marks {
    distances = mark.points.map(at => lay.start + at.x * stretch)
    if distances.all(distance => distance <= 0.0 or distance >= ribbon.length) { continue }

    // A line is thinner where the ribbon is narrower.
    scale = ribbon.section(distances.sum() / F64(distances.size)).to_bank.length()
    points = List.filled_by(distances.size, at => ribbon.at(distances[at], mark.points[at].y))
    dressed.marks.push(Mark { points, color: mark.color, style: mark.style.scaled(scale) })
  }
}

pub fn Cloth.dress(self, ribbon: Ribbon, lay: Lay) -> Drawing {
  var dressed = Drawing {}
  banks = ribbon.banks()
  dressed.fill(banks, @ground)

  // Crackle strays outside its repeat, so there's a spare repeat at each end.
  first = whole(-lay.start / lay.period) - 1
  last = whole((ribbon.length - lay.start) / lay.period) + 1
  for index in first..=last {
    add_repeat(edit dressed, @repeat, ribbon, Lay {
      ..lay,
      start: lay.start + F64(index) * lay.period,
    })
  }

  dressed.outline(banks, indigo, bank_width)
  dressed
}
