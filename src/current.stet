// Decides how far the cloth has flowed in each frame. Lengths here are in whole threads, so that a
// loop closes exactly.

pub const threads_per_repeat = 1000

// The least that the cloth flows from one frame to the next.
pub type Drift = Int where 0 < it < threads_per_repeat

// How much longer the river gets from one frame to the next. It's negative if the river shortens.
pub type Growths = List<i32> where it.size > 0

// Returns how much cloth has flowed past the head by each frame, and lastly by the time that the
// loop starts again. A growing river is fed from its tail, and a shrinking one drains at its head,
// so that neither end has to run backward.
pub fn flow(growths: Growths, drift: Drift) -> List<Int> {
  claim result.size == growths.size + 1

  // The cloth moves downstream past the head, and comes in at the tail, in every frame.
  claim every frame in 0..growths.size { result[frame + 1] - result[frame] >= drift }
  claim every frame in 0..growths.size {
    result[frame + 1] - result[frame] + growths[frame] >= drift
  }

  // It goes no faster than it has to, beyond each frame's share of one repeat. That may still be
  // fast enough to seem to run backward, which only the tests of finished frames rule out.
  claim every frame in 0..growths.size {
    result[frame + 1] - result[frame]
      <= drift + max(-Int(growths[frame]), 0) + threads_per_repeat.ceil_div(growths.size)
  }

  // A loop ends with the pattern where it began.
  claim result[0] == 0 and result[growths.size] % threads_per_repeat == 0

  var needed: List<Int> = [0]
  for frame, growth in growths {
    invariant needed.size == frame + 1 and needed[0] == 0 and needed[frame] >= 0
    invariant every done in 0..frame {
      needed[done + 1] - needed[done] == drift + max(-Int(growths[done]), 0)
    }

    needed.push(needed[frame] + drift + max(-Int(growth), 0))
  }

  // What's missing from the last repeat is spread evenly over the frames.
  spare = (-needed[growths.size]).floor_mod(threads_per_repeat)
  prove every frame in 0..growths.size {
    spare * (frame + 1) / growths.size - spare * frame / growths.size
      <= threads_per_repeat.ceil_div(growths.size)
  }

  List.filled_by(needed.size, frame => needed[frame] + spare * frame / growths.size)
}

expect flow([0, 0, 0, 0], 50) == [0, 250, 500, 750, 1000]
expect flow([400, -400], 50) == [0, 300, 1000]
expect flow([-950], 50) == [0, 1000]
