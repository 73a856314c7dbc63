// Watches the places where an edge could settle a buffer's sound.
//
// Edges may only wait in their batch while something shows that the sound hasn't settled. A watch
// says what that is, and so where a new edge could undo it. It has three states:
// - `around(sample)`. The sound moves at that sample. Only an edge that covers it can change that.
// - `nowhere`. The sound has been read up to a height between two levels. It has to move on to a
//   level, and no edge can change that before more of it is read.
// - `everywhere`. Neither is known, so any edge could settle the sound. An edge may then only wait
//   if the height that has been read isn't the level.

import ./edge { Edge, place_limit, step_settles, steps }
import ./response { phases, taps, unit }
import ./ring { Ring }
import ./rises { Rises }

// Each state is stored as the range of places that it watches, and not as a case of a variant,
// because every edge is tested against it. Most lie past the range, and cost one comparison.
pub type Watch { start: Int, end: Int }

pub const everywhere = Watch { start: 0, end: place_limit }
const nowhere = Watch { start: 0, end: 0 }

// The places of the edges whose responses cover a sample.
inline fn around(sample: Size) -> Watch {
  Watch { start: (sample + 1 - taps) * phases, end: (sample + 1) * phases }
}

// The watch for a sound that has just been read up to this height.
pub fn Watch.after_reading(height: Int) -> Watch {
  if height % unit == 0 { everywhere } else { nowhere }
}

// The watch for a sound whose edges have all just been added, of which this was the last.
pub inline fn Watch.after_adding(rises: Rises, last: Edge) -> Watch {
  claim every level: Int { result.holds(rises.ring, [], level) }

  // The next edges will probably come a little later, so the best sample is behind this one. If it
  // cancelled the sound there, the middle of the farthest edge is next best.
  here = last.place() / phases
  for sample in [here - 1, rises.reach - taps / 2, here + taps / 2] {
    if sample >= 0 and rises.ring.rise_to(sample) != 0 { return around(sample) }
  }

  everywhere
}

data PlaceIsWatched {}

// This fails, as `Batch.check_room` does, to keep the rare case out of a caller's loop.
pub inline fn Watch.check_unwatched(self, place: Int) fails PlaceIsWatched {
  if place < @end and place >= @start { fail PlaceIsWatched {} }
}

// Whether the watch is right about a sound, which is a ring and some waiting edges. If it is, the
// sound can only have settled when no edge is waiting and the watch is `everywhere`.
pub spec fn Watch.holds(self, ring: Ring, edges: [Edge], level: Int) -> Bool {
  opaque

  if self == everywhere { return edges.size == 0 or ring.height != level * unit }
  if self == nowhere { return ring.height % unit != 0 }

  // Otherwise it's around this sample.
  sample = @end / phases - 1
  0 <= sample < 1 << 32
    and @start == (sample + 1 - taps) * phases
    and @end == (sample + 1) * phases
    and ring.height_after(sample + 1) + steps(edges, sample + 1)
      != ring.height_after(sample) + steps(edges, sample)
}

pub spec fn Watch.covers(self, place: Int) -> Bool { @start <= place < @end }

// An edge that isn't in a watched place leaves the watch right.
pub proof fn edge_misses(watch: Watch, ring: Ring, edges: [Edge], level: Int, edge: Edge) {
  require watch.holds(ring, edges, level)
  claim watch.covers(edge.place()) or watch.holds(ring, edges + [edge], level + edge.delta())

  // Its step is over before the watched sample, or starts after it.
  step_settles(edge.place(), edge.delta(), watch.end / phases - 1)
  step_settles(edge.place(), edge.delta(), watch.end / phases)
}
