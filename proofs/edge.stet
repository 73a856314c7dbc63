// How the steps of edges start, climb and settle.

part of edge

pub proof fn steps_start_flat(edges: [Edge]) { claim steps(edges, 0) == 0 }

pub proof fn steps_wait(edges: [Edge], samples: Int) {
  require every edge in edges { samples <= edge.place() / phases }
  claim steps(edges, samples) == 0

  if edges.last() is some(last) { steps_wait(edges[..edges.size - 1], samples) }
}

// What some edges add to the rise to an unread sample.
pub spec fn in_rise(edges: [Edge], sample: Int) -> Int {
  edges.sum(edge => edge.slope(sample - edge.place() / phases))
}

proof fn step_climbs(edge: Edge, samples: Int) {
  claim step(edge.place(), edge.delta(), samples + 1)
    == step(edge.place(), edge.delta(), samples) + edge.slope(samples - edge.place() / phases)
  claim step(edge.place(), edge.delta(), 0) == 0
}

pub proof fn steps_climb(edges: [Edge], samples: Int) {
  claim steps(edges, samples + 1) == steps(edges, samples) + in_rise(edges, samples)
  claim steps(edges, 0) == 0

  if edges.last() is some(last) {
    steps_climb(edges[..edges.size - 1], samples)
    step_climbs(last, samples)
  }
}

// An edge adds nothing before its own sample, and exactly its delta from 32 samples later on.
pub proof fn step_settles(place: Int, delta: Int, samples: Int) {
  claim if samples <= place.floor_div(phases) { step(place, delta, samples) == 0 }
  claim if samples >= place.floor_div(phases) + taps { step(place, delta, samples) == delta * unit }

  if samples >= place.floor_div(phases) + taps {
    response.settles(place.floor_mod(phases), samples - place.floor_div(phases))
  }
}

pub proof fn steps_settle(edges: [Edge], samples: Int) {
  require every edge in edges { edge.delta() == 0 or edge.place() / phases + taps <= samples }
  claim steps(edges, samples) == edges.sum(edge => edge.delta()) * unit

  if edges.last() is some(last) {
    steps_settle(edges[..edges.size - 1], samples)
    step_settles(last.place(), last.delta(), samples)
  }
}

pub proof fn steps_add(place: Int, delta: Int, other_delta: Int, samples: Int) {
  claim step(place, delta + other_delta, samples)
    == step(place, delta, samples) + step(place, other_delta, samples)
  claim step(place, 0, samples) == 0
}
