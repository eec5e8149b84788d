// Points and outlines. As in a picture, y runs down, so angles turn clockwise.
import math { tau }
import vectors

pub type Point = vectors.Vec2<F64>

pub fn point(x: F64, y: F64) -> Point { Point { x, y } }

// Returns the unit vector at this angle.
pub fn heading(angle: F64) -> Point { point(angle.cos(), angle.sin()) }

pub fn mix(from: F64, to: F64, share: F64) -> F64 { from + (to - from) * share }

// Rises steadily from 0 to 1 as `x` goes from `start` to `end`, and is level outside them.
pub fn ramp(start: F64, end: F64, x: F64) -> F64 { ((x - start) / (end - start)).clamp(0.0, 1.0) }

// Like `ramp`, but it starts and stops gently.
pub fn ease(start: F64, end: F64, x: F64) -> F64 {
  share = ramp(start, end, x)
  share * share * (3.0 - 2.0 * share)
}

// Rises gently from 0 to 1 and falls back, as `x` goes from `start` to `end`.
pub fn swell(start: F64, end: F64, x: F64) -> F64 { 0.5 - 0.5 * (tau * ramp(start, end, x)).cos() }

// Rounds a coordinate or a count down. Every one comes from the program's own shapes.
pub fn whole(x: F64) -> Int { x.floor().to_int() else panic("a shape isn't finite") }

// Returns the points of a curve, at `steps` equal steps from 0 to 1, including both ends.
pub fn curve(steps: Size, at: fn(F64) -> Point) -> List<Point> {
  List.filled_by(steps + 1, step => at(F64(step) / F64(steps)))
}

pub fn arc(center: Point, radius: F64, from: F64, to: F64, steps: Size = 12) -> List<Point> {
  curve(steps, share => center + heading(mix(from, to, share)) * radius)
}

pub fn oval(center: Point, width_radius: F64, height_radius: F64, steps: Size = 20) -> List<Point> {
  curve(steps, share => center + heading(tau * share) * point(width_radius, height_radius))
}

pub fn circle(center: Point, radius: F64, steps: Size = 20) -> List<Point> {
  oval(center, radius, radius, steps)
}

// Returns a point on the curve that leaves `from` toward `control`, and bends round to `to`.
pub fn on_bow(from: Point, control: Point, to: Point, share: F64) -> Point {
  from.mix(control, share).mix(control.mix(to, share), share)
}

pub fn bow(from: Point, control: Point, to: Point, steps: Size = 8) -> List<Point> {
  curve(steps, share => on_bow(from, control, to, share))
}

// Returns a leaf's outline, which is pointed at both ends.
pub fn almond(from: Point, to: Point, half_width: F64) -> List<Point> {
  middle = from.mix(to, 0.5)
  bulge = (to - from).perpendicular().normalize_or_zero() * (2.0 * half_width)
  bow(from, middle + bulge, to, 6) + bow(to, middle - bulge, from, 6)[1..]
}

pub fn polygon(corners: [(F64, F64)]) -> List<Point> { corners.map(((x, y)) => point(x, y)) }

// Scales and turns a shape about its origin, and then moves that origin to `at`.
pub data Placement { at: Point, scale: F64 = 1.0, angle: F64 = 0.0 }

pub fn Placement.apply(self, local: Point) -> Point { @at + local.rotate(heading(@angle)) * @scale }

expect ramp(2.0, 4.0, 1.0) == 0.0 and ramp(2.0, 4.0, 3.0) == 0.5 and ramp(2.0, 4.0, 9.0) == 1.0
expect swell(0.0, 1.0, 0.0) == 0.0 and swell(0.0, 1.0, 0.5) == 1.0 and swell(0.0, 1.0, 1.0) == 0.0

test "a placement scales, turns clockwise and then moves" {
  placement = Placement { at: point(10.0, 20.0), scale: 2.0, angle: tau / 4.0 }
  expect (placement.apply(point(3.0, 0.0)) - point(10.0, 26.0)).length() < 1e-9
}
