// Why summing a block in 32-bit lanes gives the exact heights.

part of running_sum

// A lane of a row, or of the row before it if k is negative.
spec fn earlier(row: Row, last_row: Row, k: Int) -> i32 {
  require -lanes <= k < lanes

  if k >= 0 { row[k] } else { last_row[lanes + k] }
}

// Whether each lane, for the block that begins at `first`, holds the wrapped sum of `count` pairs
// of rises, ending with its own.
spec fn sums_pairs(row: Row, rises: [i32], first: Int, count: Int) -> Bool {
  every k in 0..lanes {
    row[k] == wrapped(climb(rises, first + 2 * k + 2) - climb(rises, first + 2 * k + 2 - 2 * count))
  }
}

pub proof fn climbs_by(rises: [i32], at: Int) {
  require 0 <= at < rises.size
  claim climb(rises, at + 1) == climb(rises, at) + rises[at]
}

proof fn climb_of_part(rises: [i32], part: [i32], first: Int) {
  require 0 <= first, first + part.size <= rises.size
  require every at in 0..part.size { part[at] == rises[first + at] }
  claim every count in 0..part.size + 1 {
    climb(part, count) == climb(rises, first + count) - climb(rises, first)
  }
}

proof fn pairs_are_summed(pairs: Row, rises: [i32], first: Int) {
  require 0 <= first, first + block_size <= rises.size
  require every k in 0..lanes { pairs[k] == rises[first + 2 * k] +% rises[first + 2 * k + 1] }
  claim sums_pairs(pairs, rises, first, 1)
}

proof fn sums_double(sums: Row, row: Row, last_row: Row, rises: [i32], first: Int, count: Int) {
  require 0 <= count <= lanes
  require sums_pairs(row, rises, first, count),
    sums_pairs(last_row, rises, first - block_size, count)
  require every k in 0..lanes { sums[k] == earlier(row, last_row, k - count) +% row[k] }
  claim sums_pairs(sums, rises, first, 2 * count)
}

spec fn are_wrapped_heights(
  firsts: Row,
  seconds: Row,
  rises: [i32],
  first: Int,
  start: Int,
) -> Bool {
  every k in 0..lanes {
    firsts[k] == wrapped(start + climb(rises, first + 2 * k + 1))
      and seconds[k] == wrapped(start + climb(rises, first + 2 * k + 2))
  }
}

proof fn heights_wrap(
  firsts: Row,
  seconds: Row,
  heights: Row,
  sixteens: Row,
  rises: [i32],
  first: Int,
  start: Int,
) {
  require 0 <= first, first + block_size <= rises.size, sums_pairs(sixteens, rises, first, lanes)
  require every k in 0..lanes {
    heights[k] == wrapped(start + climb(rises, first - 30 + 2 * k))
  }

  require every k in 0..lanes { seconds[k] == heights[k] +% sixteens[k] }
  require every k in 0..lanes { firsts[k] == seconds[k] -% rises[first + 2 * k + 1] }
  claim are_wrapped_heights(firsts, seconds, rises, first, start)
}

// One rise can't take a height that doesn't clip all the way round to another. So if no wrapped
// height is negative, none has wrapped.
proof fn heights_are_exact(firsts: Row, seconds: Row, rises: [i32], first: Int, start: Int) {
  require 0 <= first, first + block_size <= rises.size, 0 <= start + climb(rises, first) < 1 << 31
  require are_wrapped_heights(firsts, seconds, rises, first, start)
  require every k in 0..lanes { firsts[k] >= 0 and seconds[k] >= 0 }
  claim every k in 0..lanes {
    firsts[k] == start + climb(rises, first + 2 * k + 1)
      and seconds[k] == start + climb(rises, first + 2 * k + 2)
  }

  prove every k in 0..lanes {
    firsts[k] == start + climb(rises, first + 2 * k + 1)
      and seconds[k] == start + climb(rises, first + 2 * k + 2)
  } by {
    prove k == 0 or seconds[k - 1] == start + climb(rises, first + 2 * k)
  }
}
