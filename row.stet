// A row of numbers that fills one of the widest vectors, and what wrapping does to them.

import masks

pub const lanes = 16
pub type Row = [i32; lanes]

pub inline fn has_negative(row: Row) -> Bool {
  claim result == any k in 0..lanes { row[k] < 0 }

  masks.bitmask_x16(k => row[k] < 0) != 0
}

// What's left of a number in 32 bits.
pub spec fn wrapped(exact: Int) -> Int {
  opaque

  claim -(1 << 31) <= result < 1 << 31
  claim if -(1 << 31) <= exact < 1 << 31 { result == exact }

  (exact + (1 << 31)).floor_mod(1 << 32) - (1 << 31)
}

// It makes no difference whether terms wrap before they're added or after.
pub proof fn wrapping_adds(a: i32, b: i32, exact_a: Int, exact_b: Int) {
  require a == wrapped(exact_a), b == wrapped(exact_b)
  claim a +% b == wrapped(exact_a + exact_b)
  claim a -% b == wrapped(exact_a - exact_b)
}

// It makes no difference if a sum wraps partway.
pub proof fn wraps_once(a: Int, b: Int) { claim wrapped(wrapped(a) + b) == wrapped(a + b) }
