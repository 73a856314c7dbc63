// Watches the places where an edge could settle a buffer's sound.
//
// A sound has only settled if it never moves again. So one sample at which it moves shows that it
// hasn't, until an edge reaches that sample. And a sound that's between two levels can't settle at
// all before more of it is read.

import ./batch { Batch }
import ./edge { Edge, is_end_of_one, place_limit, step_settles, steps }
import ./overflow { too_loud }
import ./response { phases, taps, unit }
import ./ring { Ring }
import ./rises { Rises }

pub data Watch { start: Int, end: Int }

pub const everywhere = Watch { start: 0, end: place_limit }
const nowhere = Watch { start: 0, end: 0 }

// The watch for a sound that has just been read up to this height.
pub fn Watch.at_height(height: Int) -> Watch {
  if height % unit == 0 { everywhere } else { nowhere }
}

data Watched {}

// This fails, as `Batch.check_room` does, to keep the rare case out of a caller's loop.
pub inline fn Watch.pass(self, place: Int) fails Watched {
  if place < @end and place >= @start { fail Watched {} }
}

// Deals with the waiting edges, when the last of them is in a watched place. It's `simd` only so
// that it isn't inlined into a caller's loop.
pub simd fn Watch.renew(edit self, edit batch: Batch, level: Int, edit rises: Rises) {
  spec edges = (old batch).edges()
  spec earlier = edges[..max(edges.size - 1, 0)]
  proved require edges.last() is some(last) and @holds(rises.ring, earlier, level - last.delta())
  proved require rises.ring.has_room_for(edges)
  claim batch.slot_count() == (old batch).slot_count()
  claim batch.size <= edges.size and identical(batch.edges(), edges[..batch.size])
  claim @holds(rises.ring, batch.edges(), level)

  // The rises and the edges that are still waiting make the same sound as before.
  claim rises.ring.size() == (old rises).ring.size() and rises.ring.height == old rises.ring.height
  claim rises.ring.total() + batch.edges().sum(edge => edge.delta()) * unit
    == (old rises).ring.total() + edges.sum(edge => edge.delta()) * unit
  claim every samples: Size {
    rises.ring.height_after(samples) + steps(batch.edges(), samples)
      == (old rises).ring.height_after(samples) + steps(edges, samples)
  }

  claim rises.reach == old rises.reach or is_end_of_one(edges, rises.reach)
  claim never panics except [too_loud]

  last = batch.edges()[batch.size - 1]
  if last.delta() == 0 { return batch.drop_last(1) }

  // An edge waits for a second one if it can, since two that cancel needn't be added at all.
  self = everywhere
  if batch.size == 1 and rises.ring.height != i128(level) * unit { return }
  first = batch.edges()[0]
  if batch.size == 2 and first.place() == last.place() and first.delta() == -last.delta() {
    return batch.drop_last(2)
  }

  batch.empty_into(edit rises)

  // The next edges will probably come a little later, so the best sample is behind this one. If it
  // cancelled the sound there, the middle of the farthest edge is next best.
  here = last.place() / phases
  for sample in [here - 1, rises.reach - taps / 2, here + taps / 2] {
    if sample >= 0 and rises.ring.rise_to(sample) != 0 {
      self = Watch { start: (sample + 1 - taps) * phases, end: (sample + 1) * phases }
      break
    }
  }
}

// Whether the watch is right about a sound, which is the rises and some waiting edges. If it is,
// and any edge is waiting, the sound hasn't settled.
pub spec fn Watch.holds(self, ring: Ring, edges: [Edge], level: Int) -> Bool {
  opaque

  if self == everywhere { return edges.size == 0 or ring.height != level * unit }
  if self == nowhere { return ring.height % unit != 0 }

  sample = @end / phases - 1
  0 <= sample < 1 << 32
    and @start == (sample + 1 - taps) * phases
    and @end == (sample + 1) * phases
    and ring.height_after(sample + 1) + steps(edges, sample + 1)
      != ring.height_after(sample) + steps(edges, sample)
}

// An edge that isn't in a watched place leaves the watch right.
pub proof fn edge_misses(watch: Watch, ring: Ring, edges: [Edge], level: Int, edge: Edge) {
  require watch.holds(ring, edges, level)
  claim watch.start <= edge.place() < watch.end
    or watch.holds(ring, edges + [edge], level + edge.delta())

  // Its step is over before the watched sample, or starts after it.
  step_settles(edge.place(), edge.delta(), watch.end / phases - 1)
  step_settles(edge.place(), edge.delta(), watch.end / phases)
}
