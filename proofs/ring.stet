// Why the ring of two-word cells acts as one endless row of exact rises.

part of ring

spec fn Ring.has_shape_of(self, other: Ring) -> Bool {
  @lows.size == other.lows.size and @head == other.head
}

// Whether the cells hold just the rises to the other's first few unread samples, from cell 0 on.
spec fn Ring.starts_with(self, other: Ring, count: Int) -> Bool {
  @head == 0 and @height == other.height and every cell in 0..@lows.size {
    @cell(cell) == if cell < count { other.ahead(cell) } else { 0 }
  }
}

proof fn heights_move(moved: Ring, ring: Ring, reach: Int, samples: Int) {
  require moved.starts_with(ring, reach), 0 <= reach <= moved.size(), samples >= 0
  claim moved.height_after(samples) == ring.height_after(min(samples, reach))

  if samples > 0 { heights_move(moved, ring, reach, samples - 1) }
}

proof fn height_by_totals(ring: Ring, samples: Int) {
  require samples >= 0
  claim ring.height_after(samples)
    == ring.height
      + ring.total_before(min(ring.head + samples, ring.lows.size))
      - ring.total_before(ring.head)
      + ring.total_before(ring.head + min(samples - ring.ring_size(), 0))

  if samples > 0 { height_by_totals(ring, samples - 1) }
}

// Every cell is read once on the way round.
pub proof fn ends_at_total(ring: Ring, samples: Int) {
  require samples >= ring.size()
  claim ring.height_after(samples) == ring.height + ring.total()

  height_by_totals(ring, samples)
}
