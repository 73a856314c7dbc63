// The sound that has been added but not yet read, and how far ahead it moves.
//
// The ring has the sound itself. The two numbers beside it let `is_flat` answer without going
// through the whole ring, however large that is.

part proofs/rises

import ./edge { Edge, are_over_by, is_end_of_one, reach_of, start_of, steps, steps_wait }
import ./overflow { too_loud }
import ./response { phases, taps, unit }
import ./ring { Ring, moves_end, moves_join, same_moves, stillness }
import ./running_sum { nearest }
import ./timeline { Capacity }

// The unread samples from this one on are far. A count is kept of those at which the sound moves,
// so that nothing has to look through them. A frame's samples are near, and aren't counted.
const horizon = 2048 + taps

// Counting this many samples costs about as much as giving an edge a run of its own.
const widest_gap = 256

pub type Rises {
  pub readonly ring: Ring,
  pub readonly reach: Size,  // How many unread samples it takes to get past the edges.
  far_moves: Size,           // At how many of the far samples the sound moves.
}
  claim @reach <= @ring.ring_size() <= 1 << 31
  claim @ring.is_over_by(@reach)
  claim @far_moves == far_moves_in(@ring)

pub fn Rises.new(capacity: Capacity) -> Rises {
  claim result.ring.size() == capacity + 2 * taps and result.reach == 0
  claim result.ring.height == 0 and result.ring.total() == 0
  claim every samples: Size { result.ring.height_after(samples) == 0 }

  Rises { ring: Ring.new(capacity), reach: 0, far_moves: 0 }
}

// The same sound, with room for another number of samples.
pub fn Rises.with_capacity(self, capacity: Capacity) -> Rises {
  require @reach <= capacity + taps
  claim result.ring.size() == capacity + 2 * taps and result.reach == @reach
  claim result.ring.height == @ring.height and result.ring.total() == @ring.total()
  claim every samples: Size {
    result.ring.height_after(samples) == @ring.height_after(samples)
  }

  moved = @ring.with_capacity(capacity, @reach)

  // The same samples are far in either ring.
  proof far_moves_follow(moved, @ring, 0, @reach)
  Rises { ring: moved, reach: @reach, far_moves: @far_moves }
}

// Whether the sound stays at the height that it has been read up to.
pub inline fn Rises.is_flat(self) -> Bool {
  claim result == every samples: Size { @ring.height_after(samples) == @ring.height }

  proof stays_still(@ring, @reach)
  @far_moves == 0 and @ring.count_moves(0, min(@reach, horizon)) == 0
}

// Adds each edge's response. The far samples that the edges span have to be counted before and
// after, so far edges go in runs that lie close together.
pub simd fn Rises.add(edit self, edges: [Edge]) {
  proved require @ring.has_room_for(edges)
  claim has_gained(@ring, old @ring, edges)
  claim @reach == old @reach or is_end_of_one(edges, @reach)
  claim never panics except [too_loud]
  claim terminates

  var done: Size = 0, longest_run = max(edges.size, 1)
  while done < edges.size {
    // The runs so far have been added.
    invariant done <= edges.size
      and longest_run >= 1
      and has_gained(@ring, old @ring, edges[..done])
    invariant @ring.is_over_by(@reach) and @far_moves == far_moves_in(@ring)

    // Only an edge moves the reach.
    invariant @reach == old @reach or is_end_of_one(edges, @reach)
    decreases (edges.size - done, longest_run)

    run = edges[done..min(done + longest_run, edges.size)]
    end = reach_of(run)
    is_far = end > horizon
    start = if is_far { max(start_of(run), horizon) } else { horizon }

    // A run that's spread too thinly is halved until it isn't, which takes only a few tries.
    if run.size > 1 and end - start > widest_gap * run.size {
      longest_run = run.size / 2
      continue
    }

    spec before = @ring
    lost = if is_far { @ring.count_moves(start, min(end, @reach)) } else { 0 }
    @ring.add(run)
    proof far_moves_change(@ring, before, run, start, end, @reach)
    if is_far {
      @far_moves = @far_moves - lost + @ring.count_moves(start, end)
    }

    @reach = max(@reach, end)
    done += run.size

    // Doubling lets the runs grow again after a gap. Starting from all the edges that are left
    // would too, but scattered edges would then each cost a look through the whole batch.
    longest_run = 2 * run.size
  }
}

// Fills out with the oldest samples.
pub inline fn Rises.read(edit self, edit out: [i16]) {
  proved require out.size <= @ring.size()
  claim every at in 0..out.size { out[at] == nearest((old @ring).height_after(at + 1)) }
  claim every samples: Size {
    @ring.height_after(samples) == (old @ring).height_after(out.size + samples)
  }

  claim @ring.size() == (old @ring).size() and @reach == max(old @reach - out.size, 0)
  claim @ring.height + @ring.total() == old @ring.height + (old @ring).total()

  come_near = if @far_moves > 0 {
    @ring.count_moves(horizon, min(horizon + out.size, @reach))
  } else {
    0
  }

  @ring.read(edit out)
  proof far_moves_follow(@ring, old @ring, out.size, @reach)
  @far_moves -= come_near
  @reach = max(@reach - out.size, 0)
}

// The rest is what the claims are stated in.

spec fn far_moves_in(ring: Ring) -> Int { ring.moves(horizon, ring.size()) }

// Whether `after` is what `before` becomes, once the edges are added.
pub spec fn has_gained(after: Ring, before: Ring, edges: [Edge]) -> Bool {
  after.size() == before.size()
    and after.height == before.height
    and after.total() == before.total() + edges.sum(edge => edge.delta()) * unit
    and every samples: Size {
      after.height_after(samples) == before.height_after(samples) + steps(edges, samples)
    }
}
