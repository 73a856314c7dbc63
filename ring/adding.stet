// Adds the responses of edges to the ring.
//
// There are two ways. The fast one only touches the low words, and is taken back if any of them
// may have wrapped. The other carries into the high words, and works for any edges.

part of ring

// Adds each edge's response.
pub inline fn Ring.add(edit self, edges: [Edge]) {
  proved require @has_room_for(edges)
  claim every samples: Size {
    @height_after(samples) == (old self).height_after(samples) + steps(edges, samples)
  } by {
    heights_add(self, old self, edges, samples)
  }

  claim @lows.size == old @lows.size and @height == old @height
  claim @total() == (old self).total() + edges.sum(edge => edge.delta()) * unit by {
    ends_at_total(self, @lows.size)
    ends_at_total(old self, @lows.size)
    steps_settle(edges, @lows.size)
  }

  // Testing the whole batch once is cheaper than testing each edge, and nearly always passes.
  if are_small(edges) {
    if add_wrapping(edit @lows, @head, edges, 1) { return }
    _ = add_wrapping(edit @lows, @head, edges, -1)

    // Taking the responses away restores every word, even one that wrapped in between.
    prove every cell in 0..@lows.size { @lows[cell] == old @lows[cell] } by {
      spec total = in_cell(edges, @head, @ring_size(), cell)
      wraps_once(old @lows[cell] + total, -total)
    }
  }

  var order = Apart.new(edges)

  // The edges add up to the same in any order.
  proof any_order(order.remaining(), edges, @head, @ring_size())
  while order.next() is some(edge) {
    decreases (order.passes_left(), order.left_in_pass())
    invariant @has_shape_of(old self) and @height == old @height
    invariant @has_room_for(order.remaining())
    invariant every cell in 0..@lows.size {
      @cell(cell) + in_cell(order.remaining(), @head, @ring_size(), cell)
        == (old self).cell(cell) + in_cell(edges, @head, @ring_size(), cell)
    }

    @add_with_carries(first_cell(edge, @head, @ring_size()), edge.rises())
  }
}

// Where an edge's response starts, in a ring whose oldest unread sample is at head.
inline fn first_cell(edge: Edge, head: Size, ring_size: Int) -> Int {
  ahead = head + edge.place() / phases
  if ahead < ring_size { ahead } else { ahead - ring_size }
}

// Whether every delta fits in 16 bits.
inline fn are_small(edges: [Edge]) -> Bool {
  claim result == all_small(edges)

  var all_bits = 0
  for edge in edges { all_bits |= edge.delta() + 32_768 }

  0 <= all_bits < 65_536
}

// Adds the responses to the low words, or with a sign of -1 takes them away again, which is exact
// even if they wrapped. The edges have to be small, so that no rise is beyond 2^30 either way.
// Returns true if no low word was either, since then none of the sums can have wrapped.
inline fn add_wrapping(edit lows: [i32], head: Size, edges: [Edge], sign: i32) -> Bool {
  spec ring_size = old lows.size - taps
  require lows.size > 2 * taps
  proved require head < ring_size and all_fit(edges, ring_size)
  proved require (sign == 1 or sign == -1) and all_small(edges)
  claim every cell in 0..lows.size {
    spec exact = old lows[cell] + signed(sign, in_cell(edges, head, ring_size, cell))
    lows[cell] == wrapped(exact) and (lows[cell] == exact or not result or sign == -1)
  }

  var large_lows = [i32(0); lanes]
  var order = Apart.new(edges)
  while order.next() is some(edge) {
    decreases (order.passes_left(), order.left_in_pass())
    invariant all_fit(order.remaining(), ring_size) and all_small(order.remaining())
    invariant every cell in 0..lows.size {
      spec done =
        in_cell(edges, head, ring_size, cell) - in_cell(order.remaining(), head, ring_size, cell)
      spec exact = old lows[cell] + signed(sign, done)
      lows[cell] == wrapped(exact)
        and (lows[cell] == exact or has_negative(large_lows) or sign == -1)
    }

    first = first_cell(edge, head, lows.size - taps)
    add_response(edit lows[first..first + taps], edge, sign, edit large_lows)
  }

  not has_negative(large_lows)
}

// A lane of large_lows turns negative if one of its cells was beyond 2^30 either way.
inline fn add_response(edit cells: [i32], edge: Edge, sign: i32, edit large_lows: Row) {
  require cells.size == taps
  proved require (sign == 1 or sign == -1) and is_small(edge)
  claim every tap in 0..taps {
    cells[tap] == wrapped(old cells[tap] + signed(sign, edge.slope(tap)))
  }

  claim if not has_negative(large_lows) and sign == 1 {
    not has_negative(old large_lows)
      and every tap in 0..taps { cells[tap] == old cells[tap] + edge.slope(tap) }
  }

  slopes = response.at(edge.phase())
  var sums = [i32(0); taps]
  for tap in 0..taps {
    rise = i32(slopes[tap]) * (i32(edge.delta()) * sign)
    sums[tap] = cells[tap] +% rise
  }

  for k in 0..lanes {
    invariant every j in 0..lanes {
      (large_lows[j] >= 0)
        == (old large_lows[j] >= 0
          and (j >= k or is_modest(cells[j]) and is_modest(cells[lanes + j])))
    }

    large_lows[k] |= (cells[k] +% (1 << 30)) | (cells[lanes + k] +% (1 << 30))
  }

  prove every tap in 0..taps { -(1 << 30) <= edge.slope(tap) <= 1 << 30 } by {
    small_rise(edge, tap, 1)
  }

  for tap in 0..taps { cells[tap] = sums[tap] }
}

// Whether each edge's response ends before the ring comes back round to its head.
pub spec fn Ring.has_room_for(self, edges: [Edge]) -> Bool { all_fit(edges, @ring_size()) }
