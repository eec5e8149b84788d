// The fine veins that are left where wax has cracked and let the dye in.
import math { tau }
import random { Rng }
import ./geometry { Point, heading }

const steps_per_vein = 6

fn vein(edit rng: Rng, start: Point, angle: F64, length: F64) -> List<Point> {
  var points: List<Point> = [start]
  for step in 0..steps_per_vein {
    jag = 1.7 * (rng.float() - 0.5)
    points.push(points[step] + heading(angle + jag) * (length / F64(steps_per_vein)))
  }

  points
}

// Returns a vein and a branch from it. Neither goes further than `length` from the start.
pub fn crack(edit rng: Rng, start: Point, length: F64) -> [List<Point>; 2] {
  angle = tau * rng.float()
  trunk = vein(edit rng, start, angle, length)
  turn = if rng.chance(0.5) { 1.1 } else { -1.1 }
  branch = vein(edit rng, trunk[steps_per_vein / 2], angle + turn, length / 2.0)
  [trunk, branch]
}
