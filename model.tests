// Compares a Buffer with a plain version, which remembers every edge and works each sample out from
// scratch. The two share only the table.

import random
import ./buffer { Buffer, CapacityTooSmall, EdgesAhead }
import ./helpers { read_up_to }
import ./response { phases, taps, unit }

data Edge { clock: Int, delta: Int }

// The position is in phases since the first sample, and is fixed when the edge is added.
data PlacedEdge { clock: Int, position: Int, delta: Int }

data Model {
  clock_rate: Int,
  sample_rate: Int,
  capacity: Int,
  edges: List<PlacedEdge> = [],
  clock: Int = 0,
  change_clock: Int = 0,  // When the rates last changed.
  change_time: Int = 0,
  samples_read: Int = 0,
}

// How many samples have passed by a clock, times the clock rate.
fn Model.time_at(self, clock: Int) -> Int { @change_time + (clock - @change_clock) * @sample_rate }

fn Model.unread_at(self, clock: Int) -> Int { @time_at(clock) / @clock_rate - @samples_read }

// Returns the clocks to advance first, which are 0 if the change was made.
fn Model.set_rates(edit self, clock_rate: Int, sample_rate: Int) -> Int {
  if (clock_rate, sample_rate) == (@clock_rate, @sample_rate) { return 0 }
  later = @edges.filter(edge => edge.clock > @clock)
  if later.max_by(edge => edge.clock) is some(last) { return last.clock - @clock }

  @change_time = Int(i128(@time_at(@clock)) * clock_rate / @clock_rate)
  @change_clock = @clock
  @clock_rate = clock_rate
  @sample_rate = sample_rate
  0
}

// Returns the capacity that's needed, which is 0 if the change was made.
fn Model.set_capacity(edit self, capacity: Int) -> Int {
  var changed = Model { ..self, capacity }
  while not changed.holds_its_sound() { changed.capacity += 1 }
  if changed.capacity > capacity { return changed.capacity }

  @capacity = capacity
  0
}

fn Model.holds_its_sound(self) -> Bool {
  @fits(0) and @edges.all(edge => edge.position / phases - @samples_read <= @capacity)
}

fn Model.add_edge(edit self, clocks: Int, delta: Int) {
  clock = @clock + clocks
  @edges.push(PlacedEdge { clock, position: @time_at(clock) * phases / @clock_rate, delta })
}

fn Model.fits(self, clocks: Int) -> Bool {
  clocks >= 0 and @unread_at(@clock + clocks) <= @capacity
}

fn Model.sample(self, number: Int) -> i16 {
  var height = 0
  for edge in @edges {
    for tap, rise in response.at(edge.position % phases) {
      if edge.position / phases + tap <= number { height += Int(rise) * edge.delta }
    }
  }

  i16((height + unit / 2).floor_div(unit).clamp(-32_768, 32_767))
}

fn Model.read(edit self, most: Int) -> List<i16> {
  count = min(most, @unread_at(@clock))
  samples = List.filled_by(count, at => @sample(@samples_read + at))
  @samples_read += count
  samples
}

// The last two have clocks that are no faster than their samples.
const rates = [(3_579_545, 48_000), (1_789_773, 44_100), (1 << 32, 8000), (7, 7), (8000, 22_050)]

// The same rate, a nudged one, a usual one or any at all.
fn next_rate(edit rng: random.Rng, rate: Int) -> Int {
  usual = rates[rng.below(rates.size)]
  nudged = (rate + rng.between(-240, 240)).clamp(1, 1 << 32)
  [rate, rate, nudged, usual.0, usual.1, 1 + (rng.below(1 << 32) >> rng.below(33))][rng.below(6)]
}

type Call = add_edge | advance | read | set_rates | set_capacity

test "a buffer agrees with the plain version, refusals and all" (seed: u32) {
  var rng = random.new(seed)
  (clock_rate, sample_rate) = rates[rng.below(rates.size)]
  capacity = rng.between(1, 90)
  var buffer = Buffer.new(clock_rate, sample_rate, capacity)
  var model = Model { clock_rate, sample_rate, capacity }
  var calls: List<Call> = [:add_edge, :advance, :read]
  if each(false, true) { calls.push(:set_rates) }
  if each(false, true) { calls.push(:set_capacity) }
  for _ in 0..20 * calls.size {
    room = buffer.room()
    expect model.fits(room) and not model.fits(room + 1)

    clocks = [0, -1, room, room + 1, rng.below(room + 1), rng.below(room + 1)][rng.below(6)]
    match calls[rng.below(calls.size)] {
      :add_edge => {
        delta = rng.between(-65_535, 65_535) >> rng.below(8)
        buffer.add_edge(clocks, delta) catch _ {
          expect not model.fits(clocks)
          continue
        }

        expect model.fits(clocks)
        model.add_edge(clocks, delta)
      }
      :advance => {
        buffer.advance(clocks) catch _ {
          expect not model.fits(clocks)
          continue
        }

        expect model.fits(clocks)
        model.clock += clocks
      }
      :read => {
        most = rng.below(model.capacity + 2)
        expect read_up_to(edit buffer, most) == model.read(most)
      }
      :set_rates => {
        new_clock = next_rate(edit rng, model.clock_rate)
        new_sample = next_rate(edit rng, model.sample_rate)
        wait = model.set_rates(new_clock, new_sample)
        buffer.set_rates(new_clock, new_sample) catch refusal {
          expect wait > 0 and refusal == EdgesAhead { clocks: wait }
          continue
        }

        expect wait == 0
      }
      :set_capacity => {
        near = [model.capacity, buffer.ready(), rng.below(90)][rng.below(3)]
        new_capacity = max(near + rng.between(-1, 1), 1)
        needed = model.set_capacity(new_capacity)
        buffer.set_capacity(new_capacity) catch refusal {
          expect needed > 0 and refusal == CapacityTooSmall { needed }
          continue
        }

        expect needed == 0
      }
    }

    expect buffer.level == model.edges.sum(edge => edge.delta)
    expect buffer.clock_rate() == model.clock_rate and buffer.sample_rate() == model.sample_rate
    expect buffer.capacity() == model.capacity
  }
}

// Feeds the edges, which are in order, in stretches of at most this many clocks.
fn render(edges: [Edge], clocks: Int, stretch: Int, capacity: Int) -> List<i16> {
  var buffer = Buffer.new(3_579_545, 48_000, capacity), samples = List<i16>(), now = 0, next = 0
  while now < clocks {
    length = min(min(stretch, buffer.room()), clocks - now)
    while next < edges.size and edges[next].clock < now + length {
      buffer.add_edge(edges[next].clock - now, edges[next].delta)
      next += 1
    }

    buffer.advance(length)
    now += length
    samples.append(read_up_to(edit buffer, buffer.ready()))
  }

  samples
}

test "the samples are the same in long stretches and in short ones" (seed: u32) {
  var rng = random.new(seed), edges = List<Edge>()
  for _ in 0..100 {
    edges.push(Edge { clock: rng.below(15_000), delta: rng.between(-4000, 4000) })
  }

  edges.sort_by(edge => edge.clock)

  at_once = render(edges, 15_000, stretch: 15_000, capacity: 1000)
  expect at_once.size == 201 and at_once.any(sample => sample != 0)
  expect render(edges, 15_000, stretch: 1, capacity: 1) == at_once
  expect render(edges, 15_000, rng.between(2, 3000), rng.between(1, 100)) == at_once
}

// Each frame has its own rates, and an edge on its last clock, where the next change comes.
test "with the same changes of rates, the samples are the same however time and reads are cut" (
  seed: u32,
) {
  var rng = random.new(seed), whole = Buffer.new(1, 1, capacity: 4000), pieces = copy whole
  var samples = List<i16>()
  for _ in 0..20 {
    clock_rate = [1_000_000, 1_789_773, 3_579_545][rng.below(3)]
    sample_rate = rng.between(8000, 96_000)
    delta = rng.between(-4000, 4000)
    var left = rng.below(2000) >> rng.below(8)
    whole.set_rates(clock_rate, sample_rate)
    whole.add_edge(left, delta)
    whole.advance(left)

    pieces.set_rates(clock_rate, sample_rate)
    while left > 0 {
      stretch = 1 + (rng.below(left) >> rng.below(4))
      pieces.advance(stretch)
      left -= stretch
      samples.append(read_up_to(edit pieces, rng.below(20)))
    }

    pieces.add_edge(0, delta)
  }

  tail = whole.clocks_until(whole.ready() + taps)
  whole.advance(tail)
  pieces.advance(tail)
  expect samples + read_up_to(edit pieces, 4000) == read_up_to(edit whole, 4000)
  expect whole.is_settled() and pieces.is_settled()
}

test "a buffer that grows whenever something doesn't fit sounds as a large one does" (seed: u32) {
  var rng = random.new(seed)
  var grown = Buffer.new(1, 1, capacity: 1), large = Buffer.new(1, 1, capacity: 2000)
  for frame in 1..=12 {
    clock_rate = [1_000_000, 1_789_773, 3_579_545][rng.below(3)]
    sample_rate = rng.between(8000, 96_000)
    grown.set_rates(clock_rate, sample_rate)
    large.set_rates(clock_rate, sample_rate)

    length = rng.below(200 * frame)
    for _ in 0..rng.below(10) {
      (clocks, delta) = (rng.below(length + 1), rng.between(-4000, 4000))
      while grown.room() < clocks { grown.set_capacity(grown.capacity() + rng.between(1, 30)) }
      grown.add_edge(clocks, delta)
      large.add_edge(clocks, delta)
    }

    while grown.room() < length { grown.set_capacity(grown.capacity() + rng.between(1, 30)) }
    grown.advance(length)
    large.advance(length)
    most = rng.below(100)
    expect read_up_to(edit grown, most) == read_up_to(edit large, most)
    expect grown.is_settled() == large.is_settled()
  }
}

test "after a million edges, the sound settles on exactly their sum" {
  var rng = random.new(1), buffer = Buffer.new(3_579_545, 48_000, capacity: 500), level = 0
  (changes_rates, changes_capacity) = each((false, false), (true, false), (true, true))
  for _ in 0..1000 {
    if changes_rates {
      buffer.set_rates(rng.between(3_000_000, 8_000_000), rng.between(8000, 48_000))
    }

    for _ in 0..1000 {
      target = rng.between(-32_768, 32_767)
      buffer.add_edge(rng.below(20_000), target - level)
      level = target
    }

    if changes_capacity { buffer.set_capacity(rng.between(400, 1500)) }
    buffer.advance(20_000 + buffer.clocks_until(taps))
    expect read_up_to(edit buffer, 500).last() == i16(level)
  }
}

// A second plain version, which is quick enough for thousands of edges. It has a 64-bit rise for
// every sample that there has ever been.
data Tape { rises: List<Int> = [], height: Int = 0, samples_read: Int = 0 }

fn Tape.add_edge(edit self, clock: Int, delta: Int) {
  position = clock * 48_000 * phases / 3_579_545
  @rises.grow_to(position / phases + taps, 0)
  for tap, rise in response.at(position % phases) {
    @rises[position / phases + tap] += Int(rise) * delta
  }
}

fn Tape.read(edit self, count: Size) -> List<i16> {
  @rises.grow_to(@samples_read + count, 0)
  var samples = List<i16>()
  for rise in @rises[@samples_read..@samples_read + count] {
    @height += rise
    samples.push(i16((@height + unit / 2).floor_div(unit).clamp(-32_768, 32_767)))
  }

  @samples_read += count
  samples
}

fn Tape.is_settled(self) -> Bool {
  @rises[min(@samples_read, @rises.size)..].all(rise => rise == 0)
}

// Most edges are cancelled later, in any order, if they aren't past by then. The largest leap by
// more than a low word holds.
test "whether it has settled agrees with the plain version, however edges cancel" (seed: u32) {
  var rng = random.new(seed), tape = Tape {}, now = 0, uncancelled = List<Edge>()
  var buffer = Buffer.new(3_579_545, 48_000, capacity: [2, 90, 2100, 5000][rng.below(4)])
  for _ in 0..60 {
    clocks = rng.below(buffer.room() + 1) >> [0, 0, 4, 8][rng.below(4)]
    match rng.below(10) {
      0..=2 => {
        edge = Edge { clock: now + clocks, delta: [0, 1, -700, 65_535][rng.below(4)] }
        for _ in 0..rng.between(1, 2) {
          buffer.add_edge(clocks, edge.delta)
          tape.add_edge(edge.clock, edge.delta)
          uncancelled.push(edge)
        }
      }
      3..=6 => if not uncancelled.is_empty() {
        edge = uncancelled.swap_remove(rng.below(uncancelled.size))
        buffer.add_edge(edge.clock - now, -edge.delta)
        tape.add_edge(edge.clock, -edge.delta)
      }
      7..=8 => {
        buffer.advance(clocks)
        now += clocks
        uncancelled.retain(edge => edge.clock >= now)
        samples = read_up_to(edit buffer, buffer.ready() >> rng.below(2))
        expect samples == tape.read(samples.size)
      }
      else => if rng.chance(0.3) { buffer.set_capacity(buffer.capacity() + 1) }
    }

    expect buffer.is_settled() == tape.is_settled()
  }
}

// Each frame has two channels, which are anything from silent to far too loud, and which end at 0
// so that the sound passes in and out of clipping. Some edges are repeated, to pile up on one
// sample.
test "busy frames of any loudness agree with the plain version" (seed: u32) {
  var rng = random.new(seed), tape = Tape {}, now = 0
  var buffer = Buffer.new(3_579_545, 48_000, capacity: 1 + (rng.below(400) >> rng.below(3)))
  for _ in 0..8 {
    clocks = rng.below(buffer.room() + 1)
    for _ in 0..2 {
      peak = 32_767 >> rng.below(4)
      repeats = [1, 1, 1, 2, 9][rng.below(5)]
      var times = List.filled_by(rng.below(120) >> rng.below(5), _ => rng.below(clocks + 1))
      var level = 0
      times.sort()
      for at, time in times {
        target = if at == times.size - 1 { 0 } else { rng.between(-peak, peak) }
        for _ in 0..repeats {
          buffer.add_edge(time, target - level)
          tape.add_edge(now + time, target - level)
        }

        level = target
      }
    }

    buffer.advance(clocks)
    now += clocks
    samples = read_up_to(edit buffer, buffer.ready() >> rng.below(2))
    expect samples == tape.read(samples.size)
  }
}

// Seven frames take the ring all the way round, and each has more edges than one batch holds.
test "an emulator's frames agree with the plain version, at their real size" {
  var rng = random.new(1), tape = Tape {}, buffer = Buffer.new(3_579_545, 48_000, capacity: 4096)
  var levels = [0; 4]
  for frame in 0..7 {
    for channel, period in [4068, 450, 108, 32] {
      for time in 0..59_659 by period {
        target = rng.between(-7000, 7000)
        buffer.add_edge(time, target - levels[channel])
        tape.add_edge(frame * 59_659 + time, target - levels[channel])
        levels[channel] = target
      }
    }

    buffer.advance(59_659)
    samples = read_up_to(edit buffer, 1024)
    expect samples.size >= 799 and samples == tape.read(samples.size)
  }
}
