// An edge, which is a jump in a chip's level, and the smooth step that it adds to the sound.

part proofs/edge

import ./response { Phase, phases, taps, unit }
import ./timeline { Place }

// How far the level jumps at an edge. The largest goes from one end of a sample's range to the
// other.
pub type Delta = Int where -65_535 <= it <= 65_535

const place_bits = 44

// No edge is placed this far on.
pub const place_limit = 1 << place_bits

type EdgeBits = Int where (-65_535 << place_bits) <= it < (65_536 << place_bits)

// An edge's delta and place share one word, so that recording it takes one store.
pub type Edge { bits: EdgeBits }

pub inline fn Edge.new(place: Place, delta: Delta) -> Edge {
  claim result.place() == place and result.delta() == delta

  Edge { bits: (delta << place_bits) + place }
}

pub inline fn Edge.place(self) -> Int { @bits & (place_limit - 1) }

pub inline fn Edge.delta(self) -> Delta { @bits >> place_bits }

pub inline fn Edge.phase(self) -> Phase {
  claim result == @place() % phases

  @bits & (phases - 1)
}

pub inline fn Edge.cancels(self, other: Edge) -> Bool {
  @place() == other.place() and @delta() == -other.delta()
}

// The edge's response, scaled by its delta.
pub inline fn Edge.rises(self) -> [i32; taps] {
  claim every tap in 0..taps { result[tap] == @slope(tap) }

  slopes = response.at(@phase())
  var rises = [i32(0); taps]
  for tap in 0..taps { rises[tap] = i32(slopes[tap]) * i32(@delta()) }
  rises
}

// How many unread samples it takes to get past these edges. Those with no delta don't count.
pub inline fn reach_of(edges: [Edge]) -> Size {
  claim are_over_by(edges, result) and is_end_of_one(edges, result)

  // A response that began at this place would be over already. Using it where there's no sound
  // makes the reach come out as 0, with no special case and no branch in the loop.
  already_over = -taps * phases
  var farthest = already_over
  for edge in edges {
    farthest = max(farthest, if edge.delta() == 0 { already_over } else { edge.place() })
  }

  reach = farthest / phases + taps
  prove every samples: Size {
    samples < reach or steps(edges, samples) == edges.sum(edge => edge.delta()) * unit
  } by {
    if samples >= reach { steps_settle(edges, samples) }
  }

  reach
}

// The first unread sample that any of these edges falls in.
pub inline fn start_of(edges: [Edge]) -> Size {
  claim every edge in edges { result <= edge.place() / phases }

  var earliest = place_limit
  for edge in edges { earliest = min(earliest, edge.place()) }
  earliest / phases
}

// The rest is what the claims are stated in.

// What the edge adds to a sample's rise, where the sample that it falls in is number 0.
pub spec fn Edge.slope(self, tap: Int) -> Int {
  opaque

  claim result.abs() < 1 << 31
  claim if not (0 <= tap < taps) { result == 0 }

  response.slope(@phase(), tap) * @delta()
}

// What an edge of this size and place adds to the height, once some samples have been read.
pub spec fn step(place: Int, delta: Int, samples: Int) -> Int {
  opaque

  delta * response.climbed(place.floor_mod(phases), samples - place.floor_div(phases))
}

// What some edges add to the height, once some samples have been read.
pub spec fn steps(edges: [Edge], samples: Int) -> Int {
  edges.sum(edge => step(edge.place(), edge.delta(), samples))
}

// Whether the edges' steps have all finished rising, once some samples have been read.
pub spec fn are_over_by(edges: [Edge], first: Int) -> Bool {
  every samples: Size {
    samples < first or steps(edges, samples) == edges.sum(edge => edge.delta()) * unit
  }
}

// Whether a reach goes no further than the response of one of the edges.
pub spec fn is_end_of_one(edges: [Edge], reach: Int) -> Bool {
  reach == 0 or any edge in edges { reach == edge.place() / phases + taps }
}
