// Why the ring of two-word cells acts as one endless row of exact rises.

part of rises

spec fn Rises.has_shape_of(self, other: Rises) -> Bool {
  @lows.size == other.lows.size and @head == other.head
}

proof fn carry_is_exact(a: i32, b: i32) {
  claim a + b == (a +% b) + if has_wrapped(a, b, a +% b) { carry(a +% b) << 32 } else { 0 }
}

// Whether some cells from the head on have been turned into samples and cleared.
spec fn Rises.has_drained(self, before: Rises, out: [i16], count: Int) -> Bool {
  @has_shape_of(before)
    and 0 <= count <= out.size
    and @height == before.height_after(count)
    and (every at in 0..count { out[at] == nearest(before.height_after(at + 1)) })
    and every cell in 0..@lows.size {
      @cell(cell) == if @head <= cell < @head + count { 0 } else { before.cell(cell) }
    }
}

// With no high words, the low ones up to the ring's end are the rises.
proof fn narrow_heights(rises: Rises, lows: [i32]) {
  require rises.wide_count == 0, rises.head + lows.size <= rises.ring_size()
  require lows == rises.lows[rises.head..rises.head + lows.size]
  claim every high in rises.highs { high == 0 }
  claim every count in 0..lows.size + 1 {
    rises.height_after(count) == rises.height + climb(lows, count)
  }

  prove every high in rises.highs { high == 0 }
  prove every count in 0..lows.size + 1 {
    rises.height_after(count) == rises.height + climb(lows, count)
  } by {
    if count > 0 { climbs_by(lows, count - 1) }
  }
}

// Whether this is what's left of `before` after reading some samples.
spec fn Rises.follows(self, before: Rises, count: Int) -> Bool {
  @lows.size == before.lows.size
    and count >= 0
    and @height == before.height_after(count)
    and every sample in 0..@lows.size { @ahead(sample) == before.ahead(count + sample) }
}

proof fn height_follows(after: Rises, before: Rises, count: Int, samples: Int) {
  require after.follows(before, count), samples >= 0
  claim after.height_after(samples) == before.height_after(count + samples)

  if samples > 0 { height_follows(after, before, count, samples - 1) }
}

proof fn heights_follow(after: Rises, before: Rises, count: Int) {
  require after.follows(before, count)
  claim every samples: Size {
    after.height_after(samples) == before.height_after(count + samples)
  } by {
    height_follows(after, before, count, samples)
  }
}

proof fn follows_on(last: Rises, middle: Rises, first: Rises, count: Int, earlier: Int) {
  require last.follows(middle, count), middle.follows(first, earlier)
  claim last.follows(first, earlier + count)

  height_follows(middle, first, earlier, count)
  prove every sample in 0..last.lows.size {
    last.ahead(sample) == first.ahead(earlier + count + sample)
  } by {
    prove middle.ahead(count + sample) == first.ahead(earlier + count + sample)
  }
}
