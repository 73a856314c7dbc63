import runtime
import sim
import tasks

fn Ring.add_to_first_cells(edit self, rise: i32) { @add_with_carries(0, [rise; taps]) }

fn Ring.is_flat(self) -> Bool { @count_moves(0, @ring_size()) == 0 }

test "a cell holds any sum of rises" (terms: List<i32>) {
  var ring = Ring.new(1), total = 0
  for term in terms {
    ring.add_to_first_cells(term)
    total += term
    expect ring.rise(7) == total and ring.wide_count == taps * Int(i32.of(total) is none)
  }
}

// The first delta takes the path for small edges, until its sums wrap and have to be taken back.
test "rises that need both words cancel exactly, wherever the ring has got to" {
  var ring = Ring.new(40), out = [i16(0); 40]
  for _ in 0..7 * each(0..=10) { ring.read(edit out[..1]) }
  delta = each(32_767, -65_535)
  ups = List.filled(100, Edge.new(5 * phases + 77, delta))
  downs = List.filled(100, Edge.new(5 * phases + 77, -delta))
  ring.add(ups)
  expect ring.wide_count > 0 and not ring.is_flat()
  ring.add(downs)
  expect ring.is_flat()
}

test "a small edge carries out of a low word that's nearly full" {
  var ring = Ring.new(40)
  start = each(-1, 1) * each((1 << 30) - 1, 1 << 30, 3 << 29, (1 << 31) - 1, 1 << 31, 1 << 32)
  delta = each(-32_769, -32_768, -1, 1, 32_767, 32_768, 65_535)
  for part in 0..4 { ring.add_to_first_cells(i32((start + part).floor_div(4))) }
  ring.add([Edge.new(0, delta)])
  for cell, step in response.at(0) { expect ring.rise(cell) == start + Int(step) * delta }
}

test "wide rises in the overhang join wide ones at the start of the ring" {
  var ring = Ring.new(40)
  first = each(-2_000_000_000, 0, 2_000_000_000)
  second = each(-1_900_000_000, 5, 2_000_000_000)
  for _ in 0..3 {
    ring.add_to_first_cells(i32(first))
    ring.add_with_carries(ring.ring_size(), [i32(second); taps])
  }

  ring.fold_overhang()
  for tap in 0..taps {
    expect ring.rise(tap) == 3 * (first + second) and ring.rise(ring.ring_size() + tap) == 0
  }

  expect ring.wide_count == ring.highs.count(high => high != 0)
}

// A fast path that always gave up would meet every claim.
test "a frame of ordinary edges is added without carries" {
  var lows = List.filled(800 + 2 * taps, i32(0))
  edges = List.filled_by(500, at => Edge.new(at * 6001, if at % 2 == 0 { 8000 } else { -8000 }))
  expect are_small(edges) and add_wrapping(edit lows, 700, edges, 1)
}

test "rises that cancel across the ring's end are flat" {
  var ring = Ring.new(40), out = [i16(0); 50]
  ring.read(edit out)
  ring.add_to_first_cells(9)
  expect not ring.is_flat()
  ring.add_with_carries(ring.ring_size(), [i32(-9); taps])
  expect ring.is_flat()
  ring.read(edit out)
  ring.read(edit out[..30])
  expect out.all(sample => sample == 0) and ring.height == 0 and ring.is_flat()
}

test "wide rises move to a ring of another capacity, from both sides of the old one's end" {
  var ring = Ring.new(40), out = [i16(0); 70]
  ring.read(edit out)
  first = each(-2_000_000_000, 0, 2_000_000_000)
  second = each(-1_900_000_000, 5, 2_000_000_000)
  for _ in 0..3 {
    ring.add_to_first_cells(i32(first))
    ring.add_with_carries(ring.ring_size(), [i32(second); taps])
  }

  moved = ring.with_capacity(each(2, 100), reach: 2 + taps)
  for cell in 0..moved.lows.size {
    expect moved.rise(cell) == if 2 <= cell < 2 + taps { 3 * (first + second) } else { 0 }
  }

  expect moved.wide_count == moved.highs.count(high => high != 0)
}

// Getting here by edges would take billions of them, so each of these starts a step from the limit.
type Overflow = narrow_height | wide_height | carry | fold | new_capacity

fn overflow(kind: Overflow, sign: Int) {
  var ring = Ring.new(40), out = [i16(0); 1]
  largest_high = if sign > 0 { i32.max_value() } else { i32.min_value() }
  ring.add_to_first_cells(i32(sign << 30))
  match kind {
    :narrow_height | :wide_height => {
      ring.height = sign * (Int.max_value() - 1000)
      ring.set_high(9, i32(Int(kind is :wide_height)))
      ring.read(edit out)
    }
    :carry => {
      ring.set_high(0, largest_high)
      ring.add_to_first_cells(i32(sign * 2_000_000_000))
    }
    :fold => {
      ring.set_high(0, largest_high)
      ring.set_high(ring.ring_size(), i32(sign))
      ring.fold_overhang()
    }
    :new_capacity => {
      ring.head = ring.ring_size() - 1
      ring.set_high(0, largest_high)
      ring.set_high(ring.ring_size(), i32(sign))
      _ = ring.with_capacity(50, reach: 1 + taps)
    }
  }
}

test "a sum that outgrows 64 bits panics, and doesn't wrap" {
  (kind, sign) = (each(Overflow.all), each(-1, 1))
  sim.allow_panics(1)
  expect tasks.isolated(() => overflow(kind, sign)) fails tasks.StopReport { .. }
  expect runtime.last_stop()?.message == "the sum of the edges is too large for 64 bits"
}
