// Renders a sound chip's megahertz square waves as clean audio.
//
// A Buffer turns any chip's edges into samples, and a Chip makes a doorbell's edges. A Doorbell has
// one of each, and plays tunes on them.

pub module

import ./buffer
import ./chimes
import ./chip
import ./player { Player }
import ./rises
import ./timeline

pub type Damping = chip.Damping

pub type HalfPeriod = chip.HalfPeriod

pub type Buffer = buffer.Buffer
pub type Delta = rises.Delta
pub type DoesNotFit = buffer.DoesNotFit
pub type Rate = timeline.Rate
pub type Capacity = timeline.Capacity

pub type Chip = chip.Chip
pub type Tone = chip.Tone
pub type VoiceNumber = chip.VoiceNumber
pub type Volume = chip.Volume
pub const clock_rate = chip.clock_rate
pub const max_volume = chip.max_volume

pub type Chime = chimes.Chime
pub type Note = chimes.Note

// It stays in the processor's cache, and still holds the samples of one clock at the highest Rate.
const buffer_capacity = 2048

pub type Doorbell { player: Player, buffer: Buffer }

pub fn Doorbell.new(sample_rate: Rate) -> Doorbell {
  Doorbell { player: Player.new(), buffer: Buffer.new(clock_rate, sample_rate, buffer_capacity) }
}

// Starts a tune, in place of what's left of the last one. Voices that are ringing go on fading.
pub fn Doorbell.ring(edit self, notes: [Note]) { @player.start(notes) }

// Whether there's sound still to come. Once there isn't, every sample is 0 until the next `ring`.
pub fn Doorbell.is_ringing(self) -> Bool { @player.is_playing() or not @buffer.is_settled() }

// Fills out with the next samples.
pub fn Doorbell.render(edit self, edit out: [i16]) {
  claim never allocates

  var filled = @buffer.read(edit out)
  while filled < out.size {
    // The chip runs no further than these samples need, so that the moment of the next `ring`
    // doesn't depend on the sizes of the calls.
    needed = @buffer.clocks_until(min(out.size - filled, buffer_capacity))
    @player.play(min(needed, @buffer.room()), edit @buffer)
    filled += @buffer.read(edit out[filled..])
  }
}
