// Counts the unread samples at which the sound moves. Where there are none, it has settled.

part of ring

// How many of the rises to a range of unread samples aren't 0.
pub simd fn Ring.count_moves(self, start: Size, end: Size) -> Size {
  proved require end <= @ring_size() <= 1 << 31
  claim result == @moves(start, end)
  claim never panics
  claim terminates

  // While the high words are all 0, the low ones stand in for them, so that they aren't touched.
  highs = if @wide_count == 0 { @lows[..] } else { @highs[..] }
  var count: Size = 0, at = start
  while at < end {
    invariant start <= at <= max(start, end) and count == @moves(start, at)
    decreases end - at

    cell = @head + at
    if @ring_size() <= cell < @lows.size {
      // This rise is split between the overhang and the start of the ring.
      count += Int(@rise_to(at) != 0)
      at += 1
    } else {
      first = if cell < @ring_size() { cell } else { cell - @ring_size() }
      size = min(end - at, @ring_size() - first)
      proof words_move(self, @lows[first..first + size], highs[first..first + size], at, size)
      proof moves_join(self, start, at, at + size)
      count += count_nonzero(@lows[first..first + size], highs[first..first + size])
      at += size
    }
  }

  count
}

// It takes at least one pair, which shows that the loop above ends without the help of any claim.
inline fn count_nonzero(lows: [i32], highs: [i32]) -> Size {
  require highs.size == lows.size and 1 <= lows.size <= 1 << 31
  claim result == nonzero(lows, highs, lows.size)

  var count: u32 = 0
  for at in 0..lows.size {
    count += if (lows[at] | highs[at]) != 0 { 1 } else { 0 }
  }

  Int(count)
}

// At how many of a range of unread samples the height changes.
pub spec fn Ring.moves(self, start: Int, end: Int) -> Int {
  claim 0 <= result <= max(end - start, 0)
  decreases end - start

  if end <= start { return 0 }
  @moves(start, end - 1) + Int(@height_after(end) != @height_after(end - 1))
}
