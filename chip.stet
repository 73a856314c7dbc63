// An invented doorbell chip. Each of its four voices counts down and flips a square wave, and loses
// a share of its strength at each flip, so a note that's struck dies away like a bell.
//
// Nothing happens between flips, so the simulation jumps from one to the next.

part proofs/chip

import ./buffer { Buffer, DoesNotFit }
import ./edge { Delta, step, steps_add }
import ./overflow { too_loud }
import ./sound { follows, sound }
import ./timeline { Timeline }

// The chip runs from a television's color-burst crystal.
pub const clock_rate = 3_579_545
pub const voice_count = 4

// Even four voices at this volume can't make a buffer clip.
pub const max_volume = 4095

// A shorter half period would swing faster than 200 kHz, and whistle at some sample rates.
const shortest_half_period = 9

// Damping, and a voice's strength, are in fixed point.
const fraction_bits = 24
const whole = 1 << fraction_bits

pub type VoiceNumber = Int where 0 <= it < voice_count
pub type HalfPeriod = Int where 1 <= it <= 1 << 24
pub type Volume = Int where 0 <= it <= max_volume
pub type Damping = Int where 0 <= it <= whole

// What a voice's registers hold.
pub data Tone {
  half_period: HalfPeriod,  // The clocks from one flip to the next. With 8 or fewer, it's muted.
  volume: Volume,           // The wave starts by swinging between this level and its negative.
  damping: Damping = 0,     // The strength that's lost at each flip, in parts per 2^24.
}

// The nearest tone to a pitch, which falls to half its volume in each half-life, or holds steady if
// it has none. Returns none if the chip can't count that pitch, or the half-life isn't positive.
// Damping comes in whole steps, so a half-life of minutes comes out short, the more so the higher
// the pitch.
pub fn Tone.of(hertz: F64, volume: Volume, half_life: Duration? = none) -> Tone? {
  half_period = try HalfPeriod.of(try (F64(clock_rate) / (2.0 * hertz)).round().to_int())
  life = half_life else return Tone { half_period, volume }
  if life <= 0s { return none }

  // Rounding up keeps a very slow fade from becoming no fade at all.
  flips = life.float_seconds() * F64(clock_rate) / F64(half_period)
  lost = 1.0 - F64(0.5).pow(1.0 / flips)
  Tone { half_period, volume, damping: (lost * F64(whole)).ceil().to_int_clamped(1, whole) }
}

type Strength = Int where 0 <= it <= max_volume * whole
type Level = Int where -max_volume <= it <= max_volume

type Voice {
  half_period: HalfPeriod = 1,
  damping: Damping = 0,
  strength: Strength = 0,  // Of the next half of the wave.
  rises_next: Bool = true,
  countdown: Int = 0,  // The clocks until the next flip.
  level: Level = 0,    // What the buffer was last told.
} where 0 <= countdown <= half_period
  // No voice swings faster than 200 kHz, however it was struck.
  claim @strength == 0 or clock_rate <= 200_000 * 2 * @half_period

pub type Chip { voices: [Voice; voice_count] }

pub fn Chip.new() -> Chip { Chip { voices: [Voice {}; voice_count] } }

// Starts a tone on the very next clock, in place of what the voice was playing. A tone above
// 200 kHz hushes the voice instead.
pub fn Chip.strike(edit self, voice: VoiceNumber, tone: Tone) {
  claim self == (old self).struck(voice, tone)

  if tone.half_period < shortest_half_period {
    @hush(voice)
    return
  }

  @voices[voice] = Voice {
    half_period: tone.half_period,
    damping: tone.damping,
    strength: tone.volume * whole,
    level: @voices[voice].level,
  }
}

// Silences a voice on the very next clock.
pub fn Chip.hush(edit self, voice: VoiceNumber) {
  claim @voices[voice] == old @voices[voice].hushed()
  claim not @voices[voice].after(1).is_sounding()
  claim every other: VoiceNumber { other == voice or @voices[other] == old @voices[other] }

  @voices[voice] = Voice { level: @voices[voice].level }
}

// Hushes each voice whose tone doesn't fade.
internal fn Chip.release(edit self) {
  claim self == (old self).released()

  for number in 0..voice_count {
    invariant every k in 0..voice_count {
      @voices[k] == if k < number { old @voices[k].released() } else { old @voices[k] }
    }

    if @voices[number].damping == 0 { @hush(number) }
  }
}

pub fn Chip.is_sounding(self) -> Bool {
  claim result == any number: VoiceNumber { @voices[number].is_sounding() }

  @voices.any(voice => voice.is_sounding())
}

// Runs for some clocks, adds the edges to the buffer, and advances it by as much. A stretch that
// won't fit is refused whole, and changes neither the chip nor the buffer.
pub fn Chip.run(edit self, clocks: Int, edit buffer: Buffer) fails DoesNotFit {
  claim fails == not (0 <= clocks <= (old buffer).room())
  claim if fails { identical(self, old self) and identical(buffer, old buffer) }

  claim if succeeds { buffer.room() == (old buffer).room() - clocks }

  // It comes to the same as running one clock at a time.
  claim if succeeds {
    self == (old self).after(clocks) and follows(buffer, old buffer, (old self).jumps(clocks), 0)
  }

  claim never allocates
  claim never panics except [too_loud]

  room = buffer.room()
  if not (0 <= clocks <= room) { fail DoesNotFit { clocks, room } }

  spec time = buffer.time()
  for number in 0..voice_count {
    // The voices so far have run, and the rest are untouched.
    invariant every k in 0..voice_count {
      @voices[k] == if k < number { old @voices[k].after(clocks) } else { old @voices[k] }
    }

    invariant buffer.level == old buffer.level + @level() - (old self).level()
    invariant has_no_new_edge_past(buffer, old buffer, clocks)
    invariant every samples: Size {
      buffer.height_after(samples)
        == (old buffer).height_after(samples) + mix(old self, number, clocks, time, samples)
    }

    @voices[number].run(clocks, edit buffer)
  }

  prove every samples: Size {
    mix(old self, voice_count, clocks, time, samples)
      == sound((old self).jumps(clocks), time, samples)
  } by {
    voices_mix(old self, clocks, time, samples)
  }

  buffer.advance(clocks)
}

fn Voice.is_sounding(self) -> Bool {
  // The clock-by-clock chip asks this too, so only this claim stops both from cutting a note short.
  claim (not result) == (@level == 0 and @flipped().level == 0)

  @level != 0 or @strength >= whole
}

fn Voice.run(edit self, clocks: Int, edit buffer: Buffer) fails DoesNotFit {
  spec time = (old buffer).time()
  require 0 <= clocks <= buffer.room()
  claim succeeds and self == (old self).after(clocks) and buffer.time() == time
  claim buffer.level == old buffer.level + @level - old @level
  claim has_no_new_edge_past(buffer, old buffer, clocks)
  claim every samples: Size {
    buffer.height_after(samples)
      == (old buffer).height_after(samples) + (old self).sound(clocks, time, samples)
  }

  if not @is_sounding() {
    proof waits(self, 0, clocks, time)
    return
  }

  var next_flip = @countdown
  spec var done = 0
  while next_flip < clocks and @is_sounding() {
    invariant (old self).after(done)
      == Voice { ..self, countdown: if @is_sounding() { next_flip - done } else { 0 } }
    invariant every samples: Size {
      buffer.height_after(samples)
        == (old buffer).height_after(samples) + (old self).sound(done, time, samples)
    }

    proof waits(old self, done, next_flip, time)
    buffer.add_edge(next_flip, @flip())
    spec done = next_flip + 1
    next_flip += @half_period
  }

  proof waits(old self, done, clocks, time)
  @countdown = if @is_sounding() { next_flip - clocks } else { 0 }
}

// Starts the next half of the wave, and returns how far the level jumps.
fn Voice.flip(edit self) -> Delta {
  claim self == (old self).flipped() and result == @level - old @level

  // A voice never gets louder, and one that's damped can't get stuck at some strength.
  claim @strength <= old @strength
  claim if @damping > 0 and old @strength > 0 { @strength < old @strength }

  before = @level
  volume = @strength >> fraction_bits
  @level = if @rises_next { volume } else { -volume }
  @rises_next = not @rises_next
  @strength = (@strength * (whole - @damping)) >> fraction_bits
  @level - before
}

// The rest is the chip as its hardware would run, one clock at a time.

spec fn Voice.flipped(self) -> Voice {
  Voice {
    ..self,
    level: if @rises_next { @strength / whole } else { -(@strength / whole) },
    rises_next: not @rises_next,
    strength: @strength * (whole - @damping) / whole,
  }
}

spec fn Voice.tick(self) -> Voice {
  if not @is_sounding() { return self }
  if @countdown > 0 { return Voice { ..self, countdown: @countdown - 1 } }
  next = @flipped()
  Voice { ..next, countdown: if next.is_sounding() { @half_period - 1 } else { 0 } }
}

spec fn Voice.after(self, clocks: Int) -> Voice {
  if clocks <= 0 { self } else { @after(clocks - 1).tick() }
}

// A hushed voice keeps its level until the next clock, and then drops to 0.
spec fn Voice.hushed(self) -> Voice { Voice { level: @level } }

// A struck voice keeps its level until the next clock, and then starts high.
internal spec fn Chip.struck(self, number: VoiceNumber, tone: Tone) -> Chip {
  claim result.level() == @level()

  var voices = @voices
  voices[number] = if tone.half_period <= 8 {
    @voices[number].hushed()
  } else {
    Voice {
      half_period: tone.half_period,
      damping: tone.damping,
      strength: tone.volume * whole,
      rises_next: true,
      countdown: 0,
      level: @voices[number].level,
    }
  }

  Chip { voices }
}

spec fn Voice.released(self) -> Voice {
  if @damping == 0 { @hushed() } else { self }
}

internal spec fn Chip.released(self) -> Chip {
  claim result.level() == @level()

  // No voice that's left can sound for ever, and each one that fades goes on as it was.
  claim every number: VoiceNumber { not result.holds(number) }
  claim every number: VoiceNumber {
    if @voices[number].damping > 0 {
      result.voices[number] == @voices[number]
    } else {
      not result.voices[number].after(1).is_sounding()
    }
  }

  Chip {
    voices: [
      @voices[0].released(),
      @voices[1].released(),
      @voices[2].released(),
      @voices[3].released(),
    ],
  }
}

internal spec fn Chip.after(self, clocks: Int) -> Chip {
  Chip {
    voices: [
      @voices[0].after(clocks),
      @voices[1].after(clocks),
      @voices[2].after(clocks),
      @voices[3].after(clocks),
    ],
  }
}

internal spec fn Chip.level(self) -> Int {
  @voices[0].level + @voices[1].level + @voices[2].level + @voices[3].level
}

// Whether a voice will sound until it's struck or hushed, however long that is.
spec fn Voice.holds(self) -> Bool { @damping == 0 and @strength >= whole }

internal spec fn Chip.holds(self, number: VoiceNumber) -> Bool { @voices[number].holds() }

// How far the level jumps on each of the next clocks.
internal spec fn Chip.jumps(self, clocks: Int) -> [Int] {
  claim result.size == max(clocks, 0) and result.sum() == @after(clocks).level() - @level()

  if clocks <= 0 { return [] }
  @jumps(clocks - 1) + [@after(clocks).level() - @after(clocks - 1).level()]
}
