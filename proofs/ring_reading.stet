// Why reading, and coming round the end of the ring, leave the rest of the sound as it was.

part of ring

// Whether some cells from the head on have been turned into samples and cleared.
spec fn Ring.has_drained(self, before: Ring, out: [i16], count: Int) -> Bool {
  @has_shape_of(before)
    and 0 <= count <= out.size
    and @height == before.height_after(count)
    and (every at in 0..count { out[at] == nearest(before.height_after(at + 1)) })
    and every cell in 0..@lows.size {
      @cell(cell) == if @head <= cell < @head + count { 0 } else { before.cell(cell) }
    }
}

// With no high words, the low ones up to the ring's end are the rises.
proof fn narrow_heights(ring: Ring, lows: [i32]) {
  require ring.wide_count == 0, ring.head + lows.size <= ring.ring_size()
  require lows == ring.lows[ring.head..ring.head + lows.size]
  claim every high in ring.highs { high == 0 }
  claim every count in 0..lows.size + 1 {
    ring.height_after(count) == ring.height + climb(lows, count)
  }
}

// Whether this is what's left of `before` after reading some samples.
spec fn Ring.follows(self, before: Ring, count: Int) -> Bool {
  @lows.size == before.lows.size
    and count >= 0
    and @height == before.height_after(count)
    and every sample in 0..@lows.size { @ahead(sample) == before.ahead(count + sample) }
}

proof fn height_follows(after: Ring, before: Ring, count: Int, samples: Int) {
  require after.follows(before, count), samples >= 0
  claim after.height_after(samples) == before.height_after(count + samples)

  if samples > 0 { height_follows(after, before, count, samples - 1) }
}

proof fn heights_follow(after: Ring, before: Ring, count: Int) {
  require after.follows(before, count)
  claim every samples: Size {
    after.height_after(samples) == before.height_after(count + samples)
  } by {
    height_follows(after, before, count, samples)
  }
}

spec fn Ring.is_empty(self) -> Bool {
  every cell in 0..@lows.size { @cell(cell) == 0 }
}

// Whether the overhang has been added to the start of the ring, and cleared.
spec fn Ring.is_folded(self, before: Ring) -> Bool {
  @has_shape_of(before) and @height == before.height and every cell in 0..@lows.size {
    @cell(cell)
      == if cell < taps {
        before.cell(cell) + before.cell(@ring_size() + cell)
      } else if cell < @ring_size() {
        before.cell(cell)
      } else {
        0
      }
  }
}

proof fn folding_keeps_total(after: Ring, before: Ring, cell: Int) {
  spec ring_size = before.ring_size()

  require after.is_folded(before), 0 <= cell <= after.lows.size

  claim after.total_before(cell)
    == before.total_before(min(cell, ring_size))
      + before.total_before(ring_size + min(cell, taps))
      - before.total_before(ring_size)

  if cell > 0 { folding_keeps_total(after, before, cell - 1) }
}
