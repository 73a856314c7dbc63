// Why adding responses to cells, in any order, adds the edges' steps to the sound.

part of ring

spec fn is_small(edge: Edge) -> Bool { -32_768 <= edge.delta() <= 32_767 }

spec fn all_small(edges: [Edge]) -> Bool {
  every edge in edges { is_small(edge) }
}

spec fn all_fit(edges: [Edge], ring_size: Int) -> Bool {
  every edge in edges { edge.place() / phases + taps <= ring_size }
}

spec fn signed(sign: Int, n: Int) -> Int {
  if sign < 0 { -n } else { n }
}

// Whether a low word is far enough from wrapping that a small edge can't make it.
spec fn is_modest(low: Int) -> Bool { -(1 << 30) <= low < 1 << 30 }

proof fn small_rise(edge: Edge, tap: Int, sign: Int) {
  require is_small(edge), sign == 1 or sign == -1
  claim -(1 << 30) <= edge.slope(tap) <= 1 << 30
  claim response.slope(edge.phase(), tap) * (edge.delta() * sign) == signed(sign, edge.slope(tap))
}

spec fn edge_in_cell(edge: Edge, head: Int, ring_size: Int, cell: Int) -> Int {
  spec ahead = head + edge.place() / phases
  edge.slope(cell - if ahead < ring_size { ahead } else { ahead - ring_size })
}

// What some edges add to a cell.
spec fn in_cell(edges: [Edge], head: Int, ring_size: Int, cell: Int) -> Int {
  edges.sum(edge => edge_in_cell(edge, head, ring_size, cell))
}

proof fn any_order(order: [Edge], edges: [Edge], head: Int, ring_size: Int) {
  require is_permutation(order, edges), all_fit(edges, ring_size)
  claim all_fit(order, ring_size) and (all_small(order) or not all_small(edges))
  claim every cell in 0..ring_size + taps {
    in_cell(order, head, ring_size, cell) == in_cell(edges, head, ring_size, cell)
  }
}

// A response that's added in one piece, at its cell, is found at its place however the ring wraps.
proof fn cells_make_rise(edges: [Edge], head: Int, ring_size: Int, sample: Int) {
  require 0 <= head < ring_size, all_fit(edges, ring_size), sample >= 0
  claim in_rise(edges, sample)
    == (if head + sample < ring_size + taps {
      in_cell(edges, head, ring_size, head + sample)
    } else {
      0
    })
      + if ring_size - head <= sample < ring_size {
        in_cell(edges, head, ring_size, head + sample - ring_size)
      } else {
        0
      }

  if edges.size > 0 {
    cells_make_rise(edges[..edges.size - 1], head, ring_size, sample)
  }
}

proof fn heights_add(after: Ring, before: Ring, edges: [Edge], samples: Int) {
  require after.has_shape_of(before), after.height == before.height, samples >= 0
  require before.has_room_for(edges)
  require every cell in 0..after.lows.size {
    after.cell(cell) == before.cell(cell) + in_cell(edges, before.head, before.ring_size(), cell)
  }

  claim after.height_after(samples) == before.height_after(samples) + steps(edges, samples)

  steps_climb(edges, samples - 1)
  if samples > 0 {
    heights_add(after, before, edges, samples - 1)
    cells_make_rise(edges, before.head, before.ring_size(), samples - 1)
  }
}
