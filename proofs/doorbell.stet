// Why rendering in stretches gives each sample, and runs the chip just far enough.

part of doorbell

// A sample is ready from the clock that `clocks_for` names.
proof fn is_ready_from(bell: Doorbell, samples: Int, clocks: Int) {
  require clocks >= 0
  claim bell.clocks_for(samples) >= 0
  claim (bell.clocks_for(samples) <= clocks) == (samples <= bell.buffer.time().ready_after(clocks))
}

internal proof fn plays_on(
  last: Doorbell,
  middle: Doorbell,
  first: Doorbell,
  clocks: Int,
  samples: Int,
  more_clocks: Int,
  more_samples: Int,
) {
  require middle.has_played(first, clocks, samples),
    last.has_played(middle, more_clocks, more_samples)
  claim last.has_played(first, clocks + more_clocks, samples + more_samples)

  runs_on(first.player, clocks, more_clocks)
  jumps = first.player.jumps(clocks)
  follows_on(
    last.buffer,
    middle.buffer,
    first.buffer,
    jumps,
    samples,
    middle.player.jumps(more_clocks),
    more_samples,
  )
}

proof fn first_samples(bell: Doorbell, count: Int) {
  require count <= bell.buffer.ready()
  claim every at in 0..count { bell.sample(at) == nearest(bell.buffer.height_after(at + 1)) }
}

proof fn ready_sample(bell: Doorbell, start: Doorbell, clocks: Int, filled: Int, at: Int) {
  require bell.has_played(start, clocks, filled), 0 <= at < bell.buffer.ready()
  claim start.sample(filled + at) == nearest(bell.buffer.height_after(at + 1))

  samples = filled + at + 1
  fewest = start.clocks_for(samples)
  runs_on(start.player, fewest, clocks - fewest)
  rest = start.player.after(fewest).jumps(clocks - fewest)
  past_is_fixed(start.player.jumps(fewest), rest, start.buffer.time(), samples)
}

// An empty buffer has room for a clock at any sample rate, and what's needed is never too much.
proof fn makes_progress(
  bell: Doorbell,
  start: Doorbell,
  played: Int,
  filled: Int,
  size: Int,
  needed: Int,
) {
  spec wanted = min(size - filled, buffer_capacity)

  require bell.has_played(start, played, filled), filled < size, bell.buffer.ready() == 0
  require needed >= 0, bell.buffer.time().ready_after(needed) >= wanted
  require needed == 0 or bell.buffer.time().ready_after(needed - 1) < wanted

  claim needed >= 1 and bell.buffer.room() >= 1 and played + needed <= start.clocks_for(size)

  prove needed >= 1
  is_ready_from(start, size, played + needed - 1)
}

proof fn has_enough(bell: Doorbell, start: Doorbell, played: Int, size: Int) {
  require bell.has_played(start, played, size)
  claim played >= start.clocks_for(size)
}

proof fn rests(bell: Doorbell, start: Doorbell, clocks: Int, size: Int) {
  require bell.has_played(start, clocks, size), size <= 1 << 48
  require start.is_at_rest()
  claim bell.is_at_rest()
  claim every at in 0..size { start.sample(at) == 0 } by {
    stays_silent(start.player, start.clocks_for(at + 1))
  }

  stays_silent(start.player, clocks)
  prove every samples: Size { bell.buffer.height_after(samples) == 0 } by {
    silence(start.player.jumps(clocks), start.buffer.time(), size + samples)
    if size + samples >= 1 << 56 { buffer.ends_at_level(start.buffer, size + samples) }
  }
}

// Rendering some samples leaves the later ones as they were, and the clocks that they need.
internal proof fn later_sample(bell: Doorbell, start: Doorbell, count: Int, at: Int) {
  require bell.has_played(start, start.clocks_for(count), count), at >= -1
  claim start.clocks_for(count) + bell.clocks_for(at + 1) == start.clocks_for(count + at + 1)
  claim bell.sample(at) == start.sample(count + at)

  clocks = start.clocks_for(count)
  more = bell.clocks_for(at + 1)
  total = start.clocks_for(count + at + 1)
  is_ready_from(bell, at + 1, more)
  is_ready_from(start, count + at + 1, clocks + more)
  is_ready_from(start, count + at + 1, total)
  is_ready_from(bell, at + 1, total - clocks)
  later_place(bell.buffer.time(), start.buffer.time(), clocks, count, more)
  later_place(bell.buffer.time(), start.buffer.time(), clocks, count, total - clocks)
  runs_on(start.player, clocks, more)
  jumps = start.player.jumps(clocks)
  follows_anywhere(bell.buffer, start.buffer, jumps, count, at + 1)
  sounds_join(
    jumps,
    bell.player.jumps(more),
    start.buffer.time(),
    bell.buffer.time(),
    count,
    at + 1,
  )
}

internal proof fn play_alike(
  one: Doorbell,
  other: Doorbell,
  start: Doorbell,
  clocks: Int,
  count: Int,
) {
  require one.has_played(start, clocks, count), other.has_played(start, clocks, count)
  claim one.sounds_like(other)

  followers_are_alike(one.buffer, other.buffer, start.buffer, start.player.jumps(clocks), count)
}

// All that's said about rendering goes for either of two doorbells that sound alike.
internal proof fn stands_in(one: Doorbell, other: Doorbell, later: Doorbell, count: Int) {
  require one.sounds_like(other), 0 <= count <= 1 << 48
  require later.has_played(other, other.clocks_for(count), count)
  claim one.clocks_for(count) == other.clocks_for(count)
  claim later.has_played(one, one.clocks_for(count), count)
  claim every at in 0..count { one.sample(at) == other.sample(at) }

  prove every samples: Size {
    one.buffer.height_after(count + samples) == other.buffer.height_after(count + samples)
  } by {
    if count + samples >= 1 << 56 { buffer.ends_at_level(one.buffer, count + samples) }
  }
}

// Once its player has stopped, a doorbell comes to rest.
internal proof fn comes_to_rest(bell: Doorbell, start: Doorbell, clocks: Int, count: Int) {
  require start.stops_within(clocks)
  require count >= start.samples_past(clocks),
    bell.has_played(start, start.clocks_for(count), count)
  claim bell.is_at_rest()

  stopped = start.player.after(clocks)
  more = start.clocks_for(count) - clocks
  runs_on(start.player, clocks, more)
  stays_silent(stopped, more)
  jumps = start.player.jumps(clocks)
  prove every samples: Size { bell.buffer.height_after(samples) == 0 } by {
    silence_adds_nothing(jumps, stopped.jumps(more), start.buffer.time(), count + samples)
    sound_settles(jumps, start.buffer.time(), count + samples)
    buffer.ends_at_level(start.buffer, count + samples)
  }
}

internal proof fn stops_on_any_bell(one: Doorbell, other: Doorbell, notes: [Note], clocks: Int) {
  require one.rung(notes).stops_within(clocks)
  claim other.rung(notes).stops_within(clocks + chip.longest_fade)

  ends_on_any_player(one.player, other.player, notes, clocks)
}

internal proof fn still_stops(bell: Doorbell, start: Doorbell, played: Int, clocks: Int) {
  require bell.is_further_on(start, played), start.stops_within(clocks)
  claim bell.stops_within(clocks)

  runs_on(start.player, played, clocks)
  runs_on(start.player, clocks, played)
  stays_silent(start.player.after(clocks), played)
}

internal proof fn plays_through(bell: Doorbell, notes: [Note], clocks: Int) {
  require 0 <= clocks < length_of(notes)
  claim not bell.rung(notes).stops_within(clocks)

  counts_down(bell.rung(notes).player, clocks)
}
