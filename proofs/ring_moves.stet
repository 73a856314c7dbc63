// How counts of moves follow from the words, and how they add up.

part of ring

// How many of the first few pairs of words aren't both 0.
spec fn nonzero(lows: [i32], highs: [i32], count: Int) -> Int {
  require count <= lows.size, count <= highs.size
  claim 0 <= result <= max(count, 0)

  if count <= 0 { return 0 }
  nonzero(lows, highs, count - 1) + Int(lows[count - 1] != 0 or highs[count - 1] != 0)
}

proof fn words_move(ring: Ring, lows: [i32], highs: [i32], start: Int, count: Int) {
  require start >= 0, 0 <= count <= lows.size, count <= highs.size
  require every at in 0..count {
    (ring.ahead(start + at) != 0) == (lows[at] != 0 or highs[at] != 0)
  }

  claim ring.moves(start, start + count) == nonzero(lows, highs, count)

  if count > 0 { words_move(ring, lows, highs, start, count - 1) }
}

pub proof fn moves_join(ring: Ring, start: Int, middle: Int, end: Int) {
  require start <= middle <= end
  claim ring.moves(start, end) == ring.moves(start, middle) + ring.moves(middle, end)
  decreases end - middle

  if middle < end { moves_join(ring, start, middle, end - 1) }
}

// The sound has no moves just where its height stays the same.
pub proof fn stillness(ring: Ring, start: Int, end: Int) {
  claim (ring.moves(start, end) == 0)
    == every samples in start..end + 1 { ring.height_after(samples) == ring.height_after(start) }
  decreases end - start

  if start < end { stillness(ring, start, end - 1) }
}

// A sound moves at as many samples if it's raised by some height, or some earlier samples are read.
pub proof fn same_moves(after: Ring, before: Ring, start: Int, end: Int, count: Int, lift: Int) {
  require start >= end or every samples in start..end + 1 {
    after.height_after(samples) == before.height_after(count + samples) + lift
  }

  claim after.moves(start, end) == before.moves(count + start, count + end)
  decreases end - start

  if start < end { same_moves(after, before, start, end - 1, count, lift) }
}

// Counting can stop at the reach.
pub proof fn moves_end(ring: Ring, reach: Int, start: Int, end: Int) {
  require ring.is_over_by(reach), start >= 0, end <= 1 << 50
  claim ring.moves(start, end) == ring.moves(start, min(end, reach))
  decreases end - start

  if end > max(start, reach) { moves_end(ring, reach, start, end - 1) }
}
