import random

test "a time is placed by its sample, and by how far through that sample it is" {
  timeline = Timeline.new(1_000_000, 10_000, capacity: 8)
  expect timeline.place(0) == 0
  expect timeline.place(250) == 2 * phases + phases / 2
  expect timeline.room() == 899
  expect timeline.place(899) == 899 * phases / 100
  expect timeline.place(each(-1, 900, Int.min_value(), Int.max_value())) is none
}

test "an hour of clocks makes exactly an hour of samples, at rates that share no factor" {
  var timeline = Timeline.new(1_789_773, 44_100 + 1, capacity: 50_000), samples = 0
  for _ in 0..3600 {
    for clocks in [1, 29_780, 1_789_773 - 29_781] {
      timeline = timeline.after(clocks) else panic("a second fits")
      samples += timeline.ready()
      timeline.drop(timeline.ready())
    }
  }

  expect samples == 3600 * 44_101 and timeline.now == 0
}

test "the largest and smallest rates don't overflow the largest buffer" {
  timeline = Timeline.new(each(1, 1 << 32), each(1, 1 << 32), capacity: 1 << 30)
  expect timeline.place(timeline.room()) is not none
  expect timeline.place(timeline.room() + 1) is none
  expect timeline.clocks_until(1 << 30) > 0
}

test "clocks_until stops at the clock that completes the last sample" {
  timeline = Timeline.new(1000, 300, capacity: 8)
  expect [0, 1, 2, 3].map(samples => timeline.clocks_until(samples)) == [0, 4, 7, 10]
}

// With one sample a second, a clock is a tick. Multiplying is likeliest to go wrong on the ticks on
// either side of a new phase, and around the last one that it's used for.
test "multiplying gives the place that dividing does" (seed: u32) {
  var rng = random.new(seed)
  for clock_rate in [
    1,
    phases,
    phases + 1,
    3_579_545,
    1 << 32,
    1 + (rng.below(1 << 32) >> rng.below(22)),
  ] {
    timeline = Timeline.new(clock_rate, 1, capacity: 1 << 30)
    last = timeline.phases_per_tick.exact_below / phases * clock_rate
    for near in [last, rng.below(last + 1), rng.below(timeline.room()) >> rng.below(40)] {
      phase_start = Int(i128(near) * phases / clock_rate * clock_rate / phases)
      for ticks in [near - 1, near, phase_start, phase_start + 1] {
        if not (0 <= ticks <= timeline.room()) { continue }
        expect timeline.place(ticks) == Int(i128(ticks) * phases / clock_rate)
      }
    }
  }
}

test "the last tick of the largest buffer carries over between the largest and smallest rates" {
  start = Timeline.new(each(1, (1 << 32) - 1, 1 << 32), 1, capacity: 1 << 30)
  full = start.after(start.room()) else panic("its room fits")
  changed = full.at_rates(each(1, (1 << 32) - 1, 1 << 32), each(1, 1 << 32))
  expect changed.now == Int(i128(full.now) * changed.clock_rate / full.clock_rate)
  expect changed.ready() == 1 << 30
  expect changed.after(changed.room())?.ready() == 1 << 30
}
