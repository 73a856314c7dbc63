// Reads a script from standard input, with a call and its numbers on each line, and prints what
// each one returns. It can make every call that the package has. every_program.sh releases it
// as a user would.

import doorbell {
  Buffer, Capacity, Chime, Chip, Damping, Delta, Doorbell, HalfPeriod, Note, Queued, Rate, Tone,
  VoiceNumber, Volume, choose_sample_rate, clock_rate,
}
import io

data BadCall {}

type State { buffer: Buffer, chip: Chip, bell: Doorbell }

fn State.call(edit self, name: Str, numbers: [Int]) -> Text {
  match (name, numbers) {
    ("new_buffer", [a, b, c]) => @buffer = Buffer.new(rate(a), rate(b), capacity(c))
    ("add_edge", [a, b]) => @buffer.add_edge(a, valid(Delta.of(b)))
    ("advance", [a]) => @buffer.advance(a)
    ("read", [a]) => return "{read(edit @buffer, capacity(a))}"
    ("set_rates", [a, b]) => @buffer.set_rates(rate(a), rate(b))
    ("set_capacity", [a]) => @buffer.set_capacity(capacity(a))
    ("settings", []) => return "{(@buffer.clock_rate(), @buffer.sample_rate(), @buffer.capacity())}"
    ("status", []) => return "{(@buffer.ready(), @buffer.room(), @buffer.level)}"
    ("clocks_until", [a]) if 0 <= a <= @buffer.capacity() => return "{@buffer.clocks_until(a)}"
    ("is_settled", []) => return "{@buffer.is_settled()}"
    ("strike", [a, b, c, d]) => @chip.strike(voice(a), tone(b, c, d))
    ("strike_pitch", [a, b, c, d]) => @chip.strike(voice(a), pitch(b, c, d))
    ("hush", [a]) => @chip.hush(voice(a))
    ("run", [a]) => @chip.run(a, edit @buffer)
    ("is_sounding", []) => return "{@chip.is_sounding()}"
    ("new_bell", [a]) => @bell = Doorbell.new(rate(a))
    ("ring", [a, b, c, d, e]) => @bell.ring([note(voice(a), tone(b, c, d), e)])
    ("ring_chime", [a]) => @bell.ring(valid(Chime.all.get(a)).notes())
    ("render", [a]) => return "{render(edit @bell, capacity(a))}"
    ("set_sample_rate", [a]) => @bell.set_sample_rate(rate(a))
    ("sample_rate", []) => return "{@bell.sample_rate()}"
    ("is_ringing", []) => return "{@bell.is_ringing()}"
    ("choose", [a, b, c]) => return "{choose_sample_rate(rate(a), queued(b), capacity(c))}"
    else => fail BadCall {}
  }

  "ok"
}

fn read(edit buffer: Buffer, most: Size) -> List<i16> {
  var samples = List.filled(most, i16(0))
  count = buffer.read(edit samples)
  samples.truncate(count)
  samples
}

fn render(edit bell: Doorbell, count: Size) -> List<i16> {
  var samples = List.filled(count, i16(0))
  bell.render(edit samples)
  samples
}

fn valid<T>(take value: T?) -> T { value else fail BadCall {} }

fn rate(number: Int) -> Rate { valid(Rate.of(number)) }

fn capacity(number: Int) -> Capacity { valid(Capacity.of(number)) }

fn queued(number: Int) -> Queued { valid(Queued.of(number)) }

fn voice(number: Int) -> VoiceNumber { valid(VoiceNumber.of(number)) }

fn tone(half_period: Int, volume: Int, damping: Int) -> Tone {
  Tone {
    half_period: valid(HalfPeriod.of(half_period)),
    volume: valid(Volume.of(volume)),
    damping: valid(Damping.of(damping)),
  }
}

fn pitch(hertz: Int, volume: Int, half_life_ms: Int) -> Tone {
  valid(Tone.of(F64(hertz), valid(Volume.of(volume)), Duration.from_ms(half_life_ms)))
}

fn note(number: VoiceNumber, sound: Tone, wait_ms: Int) -> Note {
  Note { voice: number, tone: sound, wait_ms: valid(u32.of(wait_ms)) }
}

fn main() {
  var state = State {
    buffer: Buffer.new(clock_rate, 48_000, capacity: 1024),
    chip: Chip.new(),
    bell: Doorbell.new(48_000),
  }

  for line in io.stdin().read_all().utf8_lossy().lines() {
    words = line.words().list()
    name = words.first() else continue
    numbers = words[1..].map(word => valid(word.to_int()))
    Console.print(state.call(name, numbers) catch e { "{e}" })
  }
}
