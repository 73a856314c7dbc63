// Reads samples out of the ring, by summing its rises from the head on.

part of ring

// Fills out with the oldest samples, and leaves their cells empty for the next time round.
pub fn Ring.read(edit self, edit out: [i16]) {
  claim every at in 0..out.size { out[at] == nearest((old self).height_after(at + 1)) }
  claim every samples: Size {
    @height_after(samples) == (old self).height_after(out.size + samples)
  }

  claim @lows.size == old @lows.size
  claim @height + @total() == old @height + (old self).total() by {
    ends_at_total(self, @lows.size)
    ends_at_total(old self, out.size + @lows.size)
  }

  var done: Size = 0
  while done < out.size {
    // What's left is the old sound, less the samples that are done.
    invariant done <= out.size and @follows(old self, done)

    spec before = self
    proof heights_follow(self, old self, done)
    count = min(out.size - done, @ring_size() - @head)
    @drain(edit out[done..done + count])
    done += count
    if @head + count < @ring_size() {
      @head += count
    } else {
      @fold_overhang()
      @head = 0
    }

    prove @follows(before, count)
  }
}

// The running sum, from the head to no further than the ring's end. It doesn't move the head.
fn Ring.drain(edit self, edit out: [i16]) {
  require @head + out.size <= @ring_size()
  claim @has_drained(old self, out, out.size)

  first = @head
  if @wide_count == 0 {
    proof narrow_heights(self, @lows[first..first + out.size])
    running_sum.drain(edit @lows[first..first + out.size], edit @height, edit out)
    return
  }

  for at in 0..out.size {
    @height = Int.of(@height + @rise(first + at)) else too_loud()
    @lows[first + at] = 0
    @set_high(first + at, 0)
    out[at] = running_sum.to_sample(@height)
  }
}

simd fn Ring.fold_overhang(edit self) {
  claim @is_folded(old self)
  claim @total() == (old self).total() by { folding_keeps_total(self, old self, @lows.size) }
  claim if (old self).is_empty() { @is_empty() }

  overhang = @ring_size()
  var rises = [i32(0); taps]
  for tap in 0..taps {
    invariant every k in 0..tap { rises[k] == old @lows[overhang + k] }
    invariant every cell in 0..@lows.size {
      @lows[cell] == if overhang <= cell < overhang + tap { 0 } else { old @lows[cell] }
    }

    rises[tap] = replace(edit @lows[overhang + tap], 0)
  }

  @add_with_carries(0, rises)

  var wide = masks.bitmask_x32(tap => @highs[overhang + tap] != 0)
  while wide != 0 {
    invariant every k in 0..taps { has_bit(wide, k) == (@highs[overhang + k] != 0) }
    invariant every cell in overhang..@lows.size { @lows[cell] == 0 }
    invariant every cell in taps..overhang { @cell(cell) == (old self).cell(cell) }
    invariant every k in 0..taps {
      @cell(k) + @cell(overhang + k) == (old self).cell(k) + (old self).cell(overhang + k)
    }

    tap = masks.first_set_bit(wide)
    @set_high(tap, @highs[tap].checked_add(@highs[overhang + tap]) else too_loud())
    @set_high(overhang + tap, 0)
    wide = u32(masks.clear_first_set_bit(wide))
  }
}
