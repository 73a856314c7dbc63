// Renders a sound chip's megahertz square waves as clean audio.
//
// A Buffer turns any chip's edges into samples, and a Chip makes a doorbell's edges. A Doorbell has
// one of each, and plays tunes on them.

pub module

import ./buffer
import ./chimes
import ./chip
import ./rises
import ./timeline

pub type Damping = chip.Damping

pub type HalfPeriod = chip.HalfPeriod

pub type Buffer = buffer.Buffer
pub type Delta = rises.Delta
pub type DoesNotFit = buffer.DoesNotFit
pub type Rate = timeline.Rate
pub type Capacity = timeline.Capacity

pub type Chip = chip.Chip
pub type Tone = chip.Tone
pub type VoiceNumber = chip.VoiceNumber
pub type Volume = chip.Volume
pub const clock_rate = chip.clock_rate
pub const max_volume = chip.max_volume

pub type Chime = chimes.Chime
pub type Note = chimes.Note

// It stays in the processor's cache, and still holds the samples of one clock at the highest Rate.
const buffer_capacity = 2048

pub type Doorbell {
  chip: Chip,
  buffer: Buffer,
  notes: List<Note>,
  next_note: Size,
  countdown: Size,  // The clocks until the next note is struck.
} where next_note <= notes.size

pub fn Doorbell.new(sample_rate: Rate) -> Doorbell {
  Doorbell {
    chip: Chip.new(),
    buffer: Buffer.new(clock_rate, sample_rate, buffer_capacity),
    notes: [],
    next_note: 0,
    countdown: 0,
  }
}

// Starts a tune, in place of what's left of the last one. Voices that are ringing go on fading.
pub fn Doorbell.ring(edit self, notes: [Note]) {
  @next_note = 0
  @notes.clear()
  @notes.extend(notes)
  @countdown = 0
}

// Whether there's sound still to come. Once there isn't, every sample is 0 until the next `ring`.
pub fn Doorbell.is_ringing(self) -> Bool {
  @next_note < @notes.size or @chip.is_sounding() or not @buffer.is_settled()
}

// Fills out with the next samples.
pub fn Doorbell.render(edit self, edit out: [i16]) {
  claim never allocates

  var filled = @buffer.read(edit out)
  while filled < out.size {
    // The chip runs no further than these samples need, so that the moment of the next `ring`
    // doesn't depend on the sizes of the calls.
    needed = @buffer.clocks_until(min(out.size - filled, buffer_capacity))
    @play(min(needed, @buffer.room()))
    filled += @buffer.read(edit out[filled..])
  }
}

// Runs the chip, and strikes each note on its clock.
fn Doorbell.play(edit self, clocks: Int) {
  var left = clocks
  while @next_note < @notes.size and @countdown < left {
    @run_chip(@countdown)
    left -= @countdown

    note = @notes[@next_note]
    @chip.strike(note.voice, note.tone)
    @countdown = Int(note.wait_ms) * clock_rate / 1000
    @next_note += 1
  }

  @run_chip(left)
  if @next_note < @notes.size { @countdown -= left }
}

fn Doorbell.run_chip(edit self, clocks: Int) {
  @chip.run(clocks, edit @buffer) catch _ { panic("render only asks for clocks that fit") }
}
