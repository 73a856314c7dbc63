// Renders a sound chip's megahertz square waves as clean audio.
//
// A Buffer turns any chip's edges into samples, and a Chip makes a doorbell's edges. A Doorbell has
// one of each, and plays tunes on them.

pub module

must only panic explicitly
must terminate

part device_queue, proofs/doorbell

import ./buffer
import ./chimes
import ./chip
import ./edge
import ./overflow { too_loud }
import ./player { Player, counts_down, ends_on_any_player, length_of, runs_on, stays_silent }
import ./response { taps }
import ./running_sum { nearest }
import ./sound {
  followers_are_alike, follows, follows_anywhere, follows_on, past_is_fixed, silence,
  silence_adds_nothing, sound, sound_settles, sounds_join,
}
import ./timeline { later_place }

pub type Damping = chip.Damping

pub type HalfPeriod = chip.HalfPeriod

pub type Buffer = buffer.Buffer
pub type Delta = edge.Delta
pub type DoesNotFit = buffer.DoesNotFit
pub type EdgesAhead = buffer.EdgesAhead
pub type CapacityTooSmall = buffer.CapacityTooSmall
pub type Rate = timeline.Rate
pub type Capacity = timeline.Capacity

pub type Chip = chip.Chip
pub type Tone = chip.Tone
pub type VoiceNumber = chip.VoiceNumber
pub type Volume = chip.Volume
pub const clock_rate = chip.clock_rate
pub const max_volume = chip.max_volume

pub type Chime = chimes.Chime
pub type Note = chimes.Note

// It stays in the processor's cache, and still holds the samples of one clock at the highest Rate.
const buffer_capacity = 2048

pub type Doorbell { player: Player, buffer: Buffer }
  claim @buffer.time().clock_rate == clock_rate and @buffer.time().capacity == buffer_capacity
  // The sound settles on exactly what the voices put out.
  claim @buffer.level == @player.level()
  // The chip adds no edge ahead of time, so a change of rate is never refused.
  claim @buffer.lead == 0

pub fn Doorbell.new(sample_rate: Rate) -> Doorbell {
  claim result.is_at_rest() and result.buffer.time().sample_rate == sample_rate

  Doorbell { player: Player.new(), buffer: Buffer.new(clock_rate, sample_rate, buffer_capacity) }
}

pub fn Doorbell.sample_rate(self) -> Rate { @buffer.sample_rate() }

// Changes the sample rate from the next clock, which is when a ring would begin. The tune goes on.
pub fn Doorbell.set_sample_rate(edit self, sample_rate: Rate) {
  claim @sample_rate() == sample_rate
  claim if sample_rate == (old self).sample_rate() { identical(self, old self) }
  claim @player == old @player and @buffer.time().now == (old @buffer).time().now
  claim every samples: Size {
    @buffer.height_after(samples) == (old @buffer).height_after(samples)
  }

  claim @is_at_rest() == (old self).is_at_rest()
  claim never allocates
  claim never panics

  @buffer.set_rates(clock_rate, sample_rate) catch _ { never }
}

// Starts a tune on the next clock, in place of what's left of the last one. Voices that fade go on
// as they were, and those that don't are hushed on that clock, even if there are no notes.
pub fn Doorbell.ring(edit self, notes: [Note]) {
  claim identical(self, (old self).rung(notes))

  @player.start(notes)
}

// Whether there's sound still to come, or some of a note's wait. Once there's neither, every sample
// is 0 until the next `ring`.
pub fn Doorbell.is_ringing(self) -> Bool {
  claim result == not @is_at_rest()

  @player.is_playing() or not @buffer.is_settled()
}

// Fills out with the next samples.
pub fn Doorbell.render(edit self, edit out: [i16]) {
  spec clocks = (old self).clocks_for(out.size)
  claim every at in 0..out.size { out[at] == (old self).sample(at) }
  claim @has_played(old self, clocks, out.size)
  claim if (old self).is_at_rest() {
    @is_at_rest() and every at in 0..out.size { out[at] == 0 }
  } by {
    if (old self).is_at_rest() { rests(self, old self, clocks, out.size) }
  }

  claim never allocates
  claim terminates
  claim never panics except [too_loud]

  var filled = @buffer.read(edit out)
  spec var played = 0
  proof first_samples(old self, filled)
  while filled < out.size {
    invariant filled <= out.size and (filled == out.size or @buffer.ready() == 0)
    invariant 0 <= played <= clocks and @has_played(old self, played, filled)
    decreases clocks - played

    // The chip runs no further than these samples need, so that the moment of the next `ring`
    // doesn't depend on the sizes of the calls.
    needed = @buffer.clocks_until(min(out.size - filled, buffer_capacity))
    stretch = min(needed, @buffer.room())
    spec before = self
    proof makes_progress(self, old self, played, filled, out.size, needed)
    @player.play(stretch, edit @buffer)
    spec unread = self
    proof plays_on(self, before, old self, played, filled, stretch, 0)
    spec played += stretch
    count = @buffer.read(edit out[filled..])
    proof plays_on(self, unread, old self, played, filled, 0, count)
    prove every at in filled..filled + count { out[at] == (old self).sample(at) } by {
      ready_sample(unread, old self, played, filled, at - filled)
    }

    filled += count
  }

  proof has_enough(self, old self, played, out.size)
}

spec fn Doorbell.is_at_rest(self) -> Bool {
  not @player.is_playing() and @buffer.is_settled_after(0)
}

internal spec fn Doorbell.rung(self, notes: [Note]) -> Doorbell {
  Doorbell { player: @player.started(notes), buffer: @buffer }
}

// The fewest clocks that make this many samples.
internal spec fn Doorbell.clocks_for(self, samples: Int) -> Int {
  max(samples * clock_rate - @buffer.time().now, 0).ceil_div(@buffer.time().sample_rate)
}

// Enough samples for some clocks to be played, and for all of their sound to be read.
internal spec fn Doorbell.samples_past(self, clocks: Int) -> Int {
  @buffer.time().ready_after(clocks) + buffer_capacity + 2 * taps
}

// One of the samples to come, if the bell isn't rung again first. It's the sound that's waiting,
// plus a step for each clock until then.
internal spec fn Doorbell.sample(self, at: Int) -> Int {
  jumps = @player.jumps(@clocks_for(at + 1))
  nearest(@buffer.height_after(at + 1) + sound(jumps, @buffer.time(), at + 1))
}

// Whether this is what `before` becomes, once some clocks are played and some samples are read.
internal spec fn Doorbell.has_played(self, before: Doorbell, clocks: Int, samples: Int) -> Bool {
  clocks >= 0
    and @player == before.player.after(clocks)
    and follows(@buffer, before.buffer, before.player.jumps(clocks), samples)
}

// Whether the tune has gone on for some clocks since `before`, at whatever sample rates.
internal spec fn Doorbell.is_further_on(self, before: Doorbell, clocks: Int) -> Bool {
  clocks >= 0 and @player == before.player.after(clocks)
}

// Whether the last note's wait is over, and every voice has stopped, after some clocks.
internal spec fn Doorbell.stops_within(self, clocks: Int) -> Bool {
  clocks >= 0 and not @player.after(clocks).is_playing()
}

// Whether two doorbells are at the same point of the same tune, with the same sound waiting.
internal spec fn Doorbell.sounds_like(self, other: Doorbell) -> Bool {
  @player == other.player and @buffer.sounds_like(other.buffer)
}
