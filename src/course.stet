// The line that a river follows. It's laid like a belt round a row of pulleys, one for each bend,
// so it has no corners however the bends move.
import ./geometry { Point, heading, mix, point }

// The apex is a bend's highest or lowest point. The tail and the head are bends of radius 0.
pub data Bend { apex: Point, radius: F64 }

pub fn bend(x: F64, y: F64, radius: F64) -> Bend { Bend { apex: point(x, y), radius } }

// The bends run from the tail on the left to the head on the right. The first one after the tail is
// a crest, and then troughs and crests take turns.
pub data Course { bends: List<Bend> }

pub fn Course.tail(self) -> Point { @bends[0].apex }
pub fn Course.head(self) -> Point { @bends[@bends.size - 1].apex }

pub fn Course.toward(self, other: Course, share: F64) -> Course {
  require @bends.size == other.bends.size

  bends = List.filled_by(@bends.size, index => {
    (from, to) = (@bends[index], other.bends[index])
    Bend { apex: from.apex.mix(to.apex, share), radius: mix(from.radius, to.radius, share) }
  })

  Course { bends }
}

// Moves each bend. `move` is given its apex, and how far along it is, from 0 at the tail to 1.
pub fn Course.moved(self, move: fn(Point, F64) -> Point) -> Course {
  bends = List.filled_by(@bends.size, index => {
    Bend { ..@bends[index], apex: move(@bends[index].apex, F64(index) / F64(@bends.size - 1)) }
  })

  Course { bends }
}

// Returns 1 for a crest, where the river turns clockwise, and -1 for a trough.
fn turning(index: Int) -> F64 {
  if index % 2 == 1 { 1.0 } else { -1.0 }
}

// Returns the share of their radii that a bend and the next can keep without overlapping.
fn Course.room_after(self, index: Size) -> F64 {
  (from, to) = (@bends[index], @bends[index + 1])
  step = to.apex - from.apex
  fall = step.y * turning(index)
  if fall <= 0.0 or step.x <= 0.0 { panic("crests and troughs don't take turns") }
  min(0.9999 * step.length_squared() / (2.0 * fall) / (from.radius + to.radius), 1.0)
}

// The radius is negative for a trough.
data Pulley { center: Point, radius: F64 }

fn Course.pulley(self, index: Size) -> Pulley {
  apex = @bends[index].apex
  if index == 0 or index == @bends.size - 1 { return Pulley { center: apex, radius: 0.0 } }
  room = min(@room_after(index - 1), @room_after(index))
  radius = @bends[index].radius * room * turning(index)
  Pulley { center: apex + point(0.0, radius), radius }
}

// Returns where the belt touches the pulley while it's heading at this angle.
fn Pulley.rim(self, angle: F64) -> Point { @center - heading(angle).perpendicular() * @radius }

fn Pulley.angle_to(self, next: Pulley) -> F64 {
  step = next.center - @center
  step.y.atan2(step.x) - ((next.radius - @radius) / step.length()).asin()
}

// A place on the line, and the angle at which the water flows there.
pub data Spot { at: Point, angle: F64 }

// A stretch that's straight, or that goes round a pulley.
data Reach { start: Spot, length: F64, around: Pulley? }

fn Reach.spot(self, distance: F64) -> Spot {
  some(pulley) = @around
    else return Spot { at: @start.at + heading(@start.angle) * distance, angle: @start.angle }

  angle = @start.angle + distance / pulley.radius
  Spot { at: pulley.rim(angle), angle }
}

pub type Line { reaches: List<Reach> }

pub fn Course.line(self) -> Line {
  pulleys = List.filled_by(@bends.size, index => @pulley(index))
  angles = List.filled_by(pulleys.size - 1, index => pulleys[index].angle_to(pulleys[index + 1]))
  var reaches = List<Reach>()
  for index, angle in angles {
    pulley = pulleys[index]
    if index > 0 {
      arrival = Spot { at: pulley.rim(angles[index - 1]), angle: angles[index - 1] }
      length = (angle - arrival.angle) * pulley.radius
      reaches.push(Reach { start: arrival, length, around: pulley })
    }

    departure = Spot { at: pulley.rim(angle), angle }
    gap = (pulleys[index + 1].rim(angle) - departure.at).length()
    reaches.push(Reach { start: departure, length: gap, around: none })
  }

  Line { reaches }
}

pub fn Line.length(self) -> F64 { @reaches.sum(reach => reach.length) }

// Returns the spot that's this far downstream of the tail.
pub fn Line.spot(self, distance: F64) -> Spot {
  var left = distance, index = 0
  while index < @reaches.size - 1 and left > @reaches[index].length {
    left -= @reaches[index].length
    index += 1
  }

  @reaches[index].spot(left)
}

// Returns how far downstream of the tail a bend's apex is.
pub fn Line.distance_to_bend(self, index: Size) -> F64 {
  turn = @reaches[2 * index - 1]
  pulley = turn.around else panic("turns and straight reaches alternate")
  @reaches[..2 * index - 1].sum(reach => reach.length) - turn.start.angle * pulley.radius
}
