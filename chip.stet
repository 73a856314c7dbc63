// An invented doorbell chip. Each of its four voices counts down and flips a square wave, and loses
// a share of its strength at each flip, so a note that's struck dies away like a bell.
//
// Nothing happens between flips, so the simulation jumps from one to the next.

import ./buffer { Buffer, DoesNotFit }
import ./rises { Delta }

// The chip runs from a television's color-burst crystal.
pub const clock_rate = 3_579_545
pub const voice_count = 4

// Even four voices at this volume can't make a buffer clip.
pub const max_volume = 4095

// Damping, and a voice's strength, are in fixed point.
const fraction_bits = 24
const whole = 1 << fraction_bits

pub type VoiceNumber = Int where 0 <= it < voice_count
pub type HalfPeriod = Int where 1 <= it <= 1 << 24
pub type Volume = Int where 0 <= it <= max_volume
pub type Damping = Int where 0 <= it <= whole

// What a voice's registers hold.
pub data Tone {
  half_period: HalfPeriod,  // The clocks from one flip to the next.
  volume: Volume,           // The wave starts by swinging between this level and its negative.
  damping: Damping = 0,     // The strength that's lost at each flip, in parts per 2^24.
}

// The nearest tone to a pitch, which falls to half its volume in each half-life, or holds steady if
// it has none. Returns none if the chip can't count that pitch, or the half-life isn't positive.
pub fn Tone.of(hertz: F64, volume: Volume, half_life: Duration? = none) -> Tone? {
  half_period = try HalfPeriod.of(try (F64(clock_rate) / (2.0 * hertz)).round().to_int())
  life = half_life else return Tone { half_period, volume }
  if life <= 0s { return none }

  // Rounding up keeps a very slow fade from becoming no fade at all.
  flips = life.float_seconds() * F64(clock_rate) / F64(half_period)
  lost = 1.0 - F64(0.5).pow(1.0 / flips)
  Tone { half_period, volume, damping: (lost * F64(whole)).ceil().to_int_clamped(1, whole) }
}

type Strength = Int where 0 <= it <= max_volume * whole
type Level = Int where -max_volume <= it <= max_volume

type Voice {
  half_period: HalfPeriod = 1,
  damping: Damping = 0,
  strength: Strength = 0,  // Of the next half of the wave.
  rises_next: Bool = true,
  countdown: Int = 0,  // The clocks until the next flip.
  level: Level = 0,    // What the buffer was last told.
} where 0 <= countdown <= half_period

pub type Chip { voices: [Voice; voice_count] }

pub fn Chip.new() -> Chip { Chip { voices: [Voice {}; voice_count] } }

// Starts a tone on the very next clock, in place of what the voice was playing.
pub fn Chip.strike(edit self, voice: VoiceNumber, tone: Tone) {
  @voices[voice] = Voice {
    half_period: tone.half_period,
    damping: tone.damping,
    strength: tone.volume * whole,
    level: @voices[voice].level,
  }
}

// Silences a voice on the very next clock.
pub fn Chip.hush(edit self, voice: VoiceNumber) {
  @strike(voice, Tone { half_period: 1, volume: 0 })
}

pub fn Chip.is_sounding(self) -> Bool { @voices.any(voice => voice.is_sounding()) }

// Runs for some clocks, adds the edges to the buffer, and advances it by as much. A stretch that
// won't fit is refused whole, and changes neither the chip nor the buffer.
pub fn Chip.run(edit self, clocks: Int, edit buffer: Buffer) fails DoesNotFit {
  claim fails == not (0 <= clocks <= (old buffer).room())
  claim if fails { identical(self, old self) and identical(buffer, old buffer) }
  claim never allocates

  room = buffer.room()
  if not (0 <= clocks <= room) { fail DoesNotFit { clocks, room } }

  for edit voice in @voices { voice.run(clocks, edit buffer) }
  buffer.advance(clocks)
}

fn Voice.is_sounding(self) -> Bool { @level != 0 or @strength >= whole }

fn Voice.run(edit self, clocks: Int, edit buffer: Buffer) fails DoesNotFit {
  var next_flip = @countdown
  while next_flip < clocks and @is_sounding() {
    buffer.add_edge(next_flip, @flip())
    next_flip += @half_period
  }

  @countdown = if @is_sounding() { next_flip - clocks } else { 0 }
}

// Starts the next half of the wave, and returns how far the level jumps.
fn Voice.flip(edit self) -> Delta {
  before = @level
  volume = @strength >> fraction_bits
  @level = if @rises_next { volume } else { -volume }
  @rises_next = not @rises_next
  @strength = (@strength * (whole - @damping)) >> fraction_bits
  @level - before
}
