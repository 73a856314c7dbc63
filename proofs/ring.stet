// Why the ring of two-word cells acts as one endless row of exact rises.

part of ring

spec fn Ring.has_shape_of(self, other: Ring) -> Bool {
  @lows.size == other.lows.size and @head == other.head
}

// Whether the cells hold just the rises to the other's first few unread samples, from cell 0 on.
spec fn Ring.starts_with(self, other: Ring, count: Int) -> Bool {
  @head == 0 and @height == other.height and every cell in 0..@lows.size {
    @cell(cell) == if cell < count { other.ahead(cell) } else { 0 }
  }
}

proof fn heights_move(moved: Ring, ring: Ring, reach: Int, samples: Int) {
  require moved.starts_with(ring, reach), 0 <= reach <= moved.size(), samples >= 0
  claim moved.height_after(samples) == ring.height_after(min(samples, reach))

  if samples > 0 { heights_move(moved, ring, reach, samples - 1) }
}

proof fn height_by_totals(ring: Ring, samples: Int) {
  require samples >= 0
  claim ring.height_after(samples)
    == ring.height
      + ring.total_before(min(ring.head + samples, ring.lows.size))
      - ring.total_before(ring.head)
      + ring.total_before(ring.head + min(samples - ring.ring_size(), 0))

  if samples > 0 { height_by_totals(ring, samples - 1) }
}

// Every cell is read once on the way round.
pub proof fn ends_at_total(ring: Ring, samples: Int) {
  require samples >= ring.size()
  claim ring.height_after(samples) == ring.height + ring.total()

  height_by_totals(ring, samples)
}

// How many of the first few pairs of words aren't both 0.
spec fn nonzero(lows: [i32], highs: [i32], count: Int) -> Int {
  require count <= lows.size, count <= highs.size
  claim 0 <= result <= max(count, 0)

  if count <= 0 { return 0 }
  nonzero(lows, highs, count - 1) + Int(lows[count - 1] != 0 or highs[count - 1] != 0)
}

proof fn words_move(ring: Ring, lows: [i32], highs: [i32], start: Int, count: Int) {
  require start >= 0, 0 <= count <= lows.size, count <= highs.size
  require every at in 0..count {
    (ring.ahead(start + at) != 0) == (lows[at] != 0 or highs[at] != 0)
  }

  claim ring.moves(start, start + count) == nonzero(lows, highs, count)

  if count > 0 { words_move(ring, lows, highs, start, count - 1) }
}

pub proof fn moves_join(ring: Ring, start: Int, middle: Int, end: Int) {
  require start <= middle <= end
  claim ring.moves(start, end) == ring.moves(start, middle) + ring.moves(middle, end)
  decreases end - middle

  if middle < end { moves_join(ring, start, middle, end - 1) }
}

// The sound has no moves just where its height stays the same.
pub proof fn stillness(ring: Ring, start: Int, end: Int) {
  claim (ring.moves(start, end) == 0)
    == every samples in start..end + 1 { ring.height_after(samples) == ring.height_after(start) }
  decreases end - start

  if start < end { stillness(ring, start, end - 1) }
}

// A sound moves at as many samples if it's raised by some height, or some earlier samples are read.
pub proof fn same_moves(after: Ring, before: Ring, start: Int, end: Int, count: Int, lift: Int) {
  require start >= end or every samples in start..end + 1 {
    after.height_after(samples) == before.height_after(count + samples) + lift
  }

  claim after.moves(start, end) == before.moves(count + start, count + end)
  decreases end - start

  if start < end { same_moves(after, before, start, end - 1, count, lift) }
}

// Counting can stop at the reach.
pub proof fn moves_end(ring: Ring, reach: Int, start: Int, end: Int) {
  require ring.is_over_by(reach), start >= 0, end <= 1 << 50
  claim ring.moves(start, end) == ring.moves(start, min(end, reach))
  decreases end - start

  if end > max(start, reach) { moves_end(ring, reach, start, end - 1) }
}
