// A strip of water along a line. Cloth is laid on it by distance downstream and distance across,
// which is how the pattern follows every bend.
import ./course { Line }
import ./geometry { Point, heading, mix, whole }

// A cut across the ribbon. `to_bank` leads from its center to the bank on the water's right.
pub data Section { center: Point, to_bank: Point }

// The sections are evenly spaced, about this far apart.
const spacing = 2.0

pub type Ribbon { pub readonly sections: List<Section>, pub readonly length: F64 }

// Follows the line between two distances. `half_width` is given the distance along the ribbon, and
// the ribbon's ends are rounded off.
pub fn Ribbon.along(line: Line, from: F64, to: F64, half_width: fn(F64) -> F64) -> Ribbon {
  length = to - from
  steps = whole(length / spacing) + 1
  sections = List.filled_by(steps + 1, step => {
    distance = length * (F64(step) / F64(steps))
    spot = line.spot(from + distance)
    width = half_width(distance)
    into_end = max(width - min(distance, length - distance), 0.0)
    rounded = (width * width - into_end * into_end).sqrt()
    Section { center: spot.at, to_bank: heading(spot.angle).perpendicular() * rounded }
  })

  Ribbon { sections, length }
}

// Past either end this is the tip, which has no width, so cloth that hangs over is tucked in there.
pub fn Ribbon.section(self, distance: F64) -> Section {
  position = (distance / @length).clamp(0.0, 1.0) * F64(@sections.size - 1)
  index = min(whole(position), @sections.size - 2)
  (before, after, share) = (@sections[index], @sections[index + 1], position - F64(index))
  Section {
    center: before.center.mix(after.center, share),
    to_bank: before.to_bank.mix(after.to_bank, share),
  }
}

// `across` runs from -1 on the left bank to 1 on the right.
pub fn Ribbon.at(self, distance: F64, across: F64) -> Point {
  section = @section(distance)
  section.center + section.to_bank * across.clamp(-1.0, 1.0)
}

// Returns one outline, down the left bank and back up the right.
pub fn Ribbon.banks(self) -> List<Point> {
  @sections.map(section => section.center - section.to_bank)
    + @sections.reversed().map(section => section.center + section.to_bank)
}
