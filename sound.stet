// What a chip should sound like, given how far its level jumps on each clock. It's only for proofs.
//
// Nothing here knows how time was cut into stretches, so code that's proved to match it can't
// depend on that either.

import ./buffer { Buffer, ends_at_level }
import ./edge { step, step_settles, steps_add }
import ./response { taps, unit }
import ./timeline { Timeline, equal_at_same_time, later_place, place_is_in_sample, ready_in_order }

// What the jumps add to the height once some samples have been read, if the first of them is now.
pub spec fn sound(jumps: [Int], time: Timeline, samples: Int) -> Int {
  last = jumps.last() else return 0
  clock = jumps.size - 1
  sound(jumps[..clock], time, samples) + step(time.exact_place(clock), last, samples)
}

// Whether `after` is what `before` becomes, once the jumps are played and some samples are read.
pub spec fn follows(after: Buffer, before: Buffer, jumps: [Int], count: Int) -> Bool {
  count >= 0
    and after.time().is_later(before.time(), jumps.size, count)
    and after.level == before.level + jumps.sum()
    and after.lead == max(before.lead - jumps.size, 0)
    and every samples: Size {
      after.height_after(samples)
        == before.height_after(count + samples) + sound(jumps, before.time(), count + samples)
    }
}

pub proof fn follows_on(
  last: Buffer,
  middle: Buffer,
  first: Buffer,
  jumps: [Int],
  count: Int,
  more_jumps: [Int],
  more_count: Int,
) {
  require follows(middle, first, jumps, count), follows(last, middle, more_jumps, more_count)
  claim follows(last, first, jumps + more_jumps, count + more_count)

  prove every samples: Size {
    last.height_after(samples)
      == first.height_after(count + more_count + samples)
        + sound(jumps + more_jumps, first.time(), count + more_count + samples)
  } by {
    follows_anywhere(middle, first, jumps, count, more_count + samples)
    sounds_join(jumps, more_jumps, first.time(), middle.time(), count, more_count + samples)
  }
}

pub proof fn followers_are_alike(
  one: Buffer,
  other: Buffer,
  before: Buffer,
  jumps: [Int],
  count: Int,
) {
  require follows(one, before, jumps, count), follows(other, before, jumps, count)
  claim one.sounds_like(other)

  // The rest of a timeline follows from its settings and its time.
  equal_at_same_time(one.time(), other.time())
}

// An `every` only reaches as far as a Size does, but the sound has settled long before that.
pub proof fn follows_anywhere(
  after: Buffer,
  before: Buffer,
  jumps: [Int],
  count: Int,
  samples: Int,
) {
  require follows(after, before, jumps, count), samples >= 0
  claim after.height_after(samples)
    == before.height_after(count + samples) + sound(jumps, before.time(), count + samples)

  if samples >= after.time().capacity + 2 * taps {
    ends_at_level(after, samples)
    sound_settles(jumps, before.time(), count + samples)
  }
}

pub proof fn sounds_join(
  jumps: [Int],
  more: [Int],
  time: Timeline,
  later: Timeline,
  count: Int,
  samples: Int,
) {
  require later.is_later(time, jumps.size, count)
  claim sound(jumps + more, time, count + samples)
    == sound(jumps, time, count + samples) + sound(more, later, samples)

  if more.last() is some(last) {
    clock = more.size - 1
    sounds_join(jumps, more[..clock], time, later, count, samples)
    later_place(later, time, jumps.size, count, clock)
  }
}

pub proof fn sound_settles(jumps: [Int], time: Timeline, samples: Int) {
  require samples >= time.ready_after(jumps.size) + taps
  claim sound(jumps, time, samples) == jumps.sum() * unit

  if jumps.last() is some(last) {
    clock = jumps.size - 1
    place_is_in_sample(time, clock)

    // The last jump is no later than the end, so its step is over in time.
    ready_in_order(time, clock, jumps.size)
    sound_settles(jumps[..clock], time, samples)
    step_settles(time.exact_place(clock), last, samples)
  }
}

// Later jumps can't change a sample that's ready.
pub proof fn past_is_fixed(jumps: [Int], more: [Int], time: Timeline, samples: Int) {
  require samples <= time.ready_after(jumps.size)
  claim sound(jumps + more, time, samples) == sound(jumps, time, samples)

  if more.last() is some(last) {
    clock = jumps.size + more.size - 1
    past_is_fixed(jumps, more[..more.size - 1], time, samples)
    place_is_in_sample(time, clock)

    // The last jump comes after the ready samples.
    ready_in_order(time, jumps.size, clock)

    // So its step hasn't begun.
    step_settles(time.exact_place(clock), last, samples)
  }
}

pub proof fn silence(jumps: [Int], time: Timeline, samples: Int) {
  require every jump in jumps { jump == 0 }
  claim sound(jumps, time, samples) == 0

  if jumps.size > 0 { silence(jumps[..jumps.size - 1], time, samples) }
}

pub proof fn silence_adds_nothing(jumps: [Int], more: [Int], time: Timeline, samples: Int) {
  require every jump in more { jump == 0 }
  claim sound(jumps + more, time, samples) == sound(jumps, time, samples)

  if more.size > 0 {
    silence_adds_nothing(jumps, more[..more.size - 1], time, samples)
  }
}
