// The tunes that the doorbell comes with.

import ./chip { Tone, VoiceNumber, Volume, max_volume }

// Strikes a voice, and then waits before the tune's next note or its end. The voice rings on until
// it fades or is struck again, so notes with no wait between them make a chord.
pub data Note { voice: VoiceNumber, tone: Tone, wait_ms: u32 }

pub type Chime = ding_dong | westminster | trill

pub fn Chime.notes(self) -> [Note] {
  match self {
    :ding_dong => ding_dong
    :westminster => westminster
    :trill => trill
  }
}

// Pitches, as MIDI numbers them.
type Pitch = Int where 0 <= it <= 127

const b4 = 71
const c5 = 72
const e5 = 76
const f_sharp5 = 78
const g_sharp5 = 80
const c6 = 84
const e6 = 88

// Each bar has a quiet partner an octave up, which dies sooner and makes the strike bright.
const ding_dong: List<Note> = [
  note(0, e5, 280ms, wait_ms: 0),
  note(1, e6, 90ms, wait_ms: 600, volume: 1500),
  note(2, c5, 380ms, wait_ms: 0),
  note(3, c6, 120ms, wait_ms: 0, volume: 1500),
]

// The half-hour of the Westminster Quarters, with a voice for each of its four bells.
const westminster: List<Note> = [
  note(0, e5, 220ms, wait_ms: 520),
  note(1, g_sharp5, 220ms, wait_ms: 520),
  note(2, f_sharp5, 220ms, wait_ms: 520),
  note(3, b4, 340ms, wait_ms: 1300),
  note(0, e5, 220ms, wait_ms: 520),
  note(2, f_sharp5, 220ms, wait_ms: 520),
  note(1, g_sharp5, 220ms, wait_ms: 520),
  note(0, e5, 380ms, wait_ms: 0),
]

// A hammer that rattles between two small bells, and leaves the second ringing.
const trill: List<Note> = [note(0, e6, 40ms, wait_ms: 55), note(1, c6, 40ms, wait_ms: 55)].repeat(9)
  + [note(0, e6, 40ms, wait_ms: 55), note(1, c6, 160ms, wait_ms: 0)]

// This stops the build, and can't reach a caller.
data Unplayable {}

fn note(
  voice: VoiceNumber,
  pitch: Pitch,
  half_life: Duration,
  wait_ms: u32,
  volume: Volume = max_volume,
) -> Note {
  hertz = 440.0 * F64(2.0).pow(F64(pitch - 69) / 12.0)
  tone = Tone.of(hertz, volume, half_life) else fail Unplayable {}
  Note { voice, tone, wait_ms }
}
