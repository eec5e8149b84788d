// The plain water that shows round the cloth: shallows along the banks, and the spring at the tail.
import ./cloth { Lay }
import ./drawing { Drawing }
import ./dyes { cream, mid_blue, pale_blue }
import ./geometry { Point, circle, curve, mix, whole }
import ./motifs { dot }
import ./ribbon { Ribbon }

const shallows_width = 6.5
const spring_radius = 18.0

// Returns a point in the middle of the shallows. `side` is -1 for the left bank, or 1 for the
// right.
fn offshore(ribbon: Ribbon, distance: F64, side: F64) -> Point {
  section = ribbon.section(distance)
  section.center + (section.to_bank + section.to_bank.normalize_or_zero() * 3.8) * side
}

// Streaks of foam run along in the shallows, keeping pace with the cloth.
pub fn shallows(ribbon: Ribbon, lay: Lay) -> Drawing {
  var water = Drawing {}
  water.outline(ribbon.banks(), pale_blue, 2.0 * shallows_width)
  for index in whole(-lay.start / lay.period) - 1
      ..=whole((ribbon.length - lay.start) / lay.period) {
    for (side, offset) in [(-1.0, 0.05), (1.0, 0.55)] {
      start = lay.start + (F64(index) + offset) * lay.period
      (from, to) = (max(start, 4.0), min(start + 0.3 * lay.period, ribbon.length - 4.0))
      if from >= to { continue }
      water.line(curve(8, share => offshore(ribbon, mix(from, to, share), side)), cream, 1.6)
    }
  }

  water
}

// Rings spread from a center, and each takes the next one's place as `phase` goes up by 1.
pub fn add_ripples(edit water: Drawing, center: Point, from: F64, to: F64, phase: F64) {
  for ring in 0..2 {
    age = (F64(ring) + phase.floor_mod(1.0)) / 2.0
    water.line(circle(center, mix(from, to, age), 28), cream, 3.0 * min(4.0 * age, 1.0 - age))
  }
}

pub fn spring(center: Point, phase: F64) -> Drawing {
  var water = Drawing {}
  dot(edit water, center, spring_radius, pale_blue)
  dot(edit water, center, spring_radius - 3.5, mid_blue)
  add_ripples(edit water, center, 5.0, spring_radius - 3.5, phase)
  water
}

test "a spring's ripples repeat with the cloth" {
  center = geometry.point(0.0, 0.0)
  expect spring(center, 0.25) == spring(center, 3.25)
  expect spring(center, 0.25) != spring(center, 0.5)
}
