// Plays each kind of sound through a large buffer, and asks whether it has settled after every
// edge, stretch and read. Each has to take only seconds, whether it's read as it's made or all at
// the end. The gate doesn't optimize scripts, so this plays 30 seconds, unless it's given another
// number. slow/ten_minutes_of_asking.sh plays ten minutes.

import doorbell { Buffer, clock_rate }

const line = 228
const frame = 262 * line
const capacity = 29_000_000
const time_limit = 30s  // The slowest takes 6 to 13 s, either way.

type Sound =
  | note             // It keeps coming back to rest, between its edges.
  | busy             // It keeps coming back to the level that it started from.
  | zeros            // Every edge has size 0.
  | twins            // Each edge is cancelled by the next.
  | opposite_voices  // Each line's edges are cancelled once they've all been added.
  | far_pairs        // A note, and in each frame two edges that cancel at the buffer's far end.
  | withdrawn_edges  // The same, except that the second edge comes a frame after the first.

type Session {
  sound: Sound,
  buffer: Buffer,
  block: [i16; 1024] = [0; 1024],
  next_flip: Int = 0,
  flips: Int = 0,
  far_edge: Int? = none,  // The clocks until an edge that's yet to be withdrawn.
  times_settled: Int = 0,
}

fn Session.ask(edit self) { @times_settled += Int(@buffer.is_settled()) }

fn Session.add_edge(edit self, clocks: Int, delta: Int) {
  @buffer.add_edge(clocks, delta)
  @ask()
}

fn Session.read(edit self) {
  _ = @buffer.read(edit @block)
  @ask()
}

// Adds a line's edges of a wave between 0 and a level, and returns how many there were.
fn Session.add_wave(edit self, half_period: Int, level: Int) -> Int {
  var count = 0
  for clocks in @next_flip..line by half_period {
    delta = if (@flips + count) % 2 == 0 { level } else { -level }
    @add_edge(clocks, delta)
    if @sound is :twins { @add_edge(clocks, -delta) }
    count += 1
  }

  count
}

fn Session.play_line(edit self) {
  half_period = if @sound is :note | :far_pairs | :withdrawn_edges { 4068 } else { 54 }
  count = @add_wave(half_period, level: if @sound is :zeros { 0 } else { 9000 })
  if @sound is :opposite_voices { _ = @add_wave(half_period, level: -9000) }
  @flips += count
  @next_flip += count * half_period - line
  @buffer.advance(line)
  @ask()
}

fn Session.play_frame(edit self) {
  far = @buffer.room()
  if @sound is :far_pairs {
    for delta in [100, -100] { @add_edge(far, delta) }
  }

  if @far_edge.take() is some(clocks) {
    @add_edge(clocks, -100)
  } else if @sound is :withdrawn_edges {
    @add_edge(far, 100)
    @far_edge = far - frame
  }

  for _ in 0..frame / line { @play_line() }
}

fn is_quick(sound: Sound, seconds: Int, is_read_at_end: Bool) -> Bool {
  start = Clock.monotonic()
  var session = Session { sound, buffer: Buffer.new(clock_rate, 48_000, capacity) }
  for _ in 0..60 * seconds {
    session.play_frame()
    if not is_read_at_end { session.read() }
    if Clock.monotonic() - start > time_limit { break }
  }

  session.buffer.advance(session.buffer.clocks_until(session.buffer.ready() + 32))
  while session.buffer.ready() > 0 and Clock.monotonic() - start < time_limit { session.read() }

  took = Clock.monotonic() - start
  when = if is_read_at_end { "at the end" } else { "by frames" }
  Console.print("{sound.name}, read {when}: settled {session.times_settled} times in {took}")
  took < time_limit and session.buffer.is_settled()
}

fn main() -> u8 {
  seconds = if Env.args() is [arg] { arg.to_int() else return 2 } else { 30 }
  passed =
    [false, true].flat_map(at_end => Sound.all.map(sound => is_quick(sound, seconds, at_end)))
  if passed.has(false) { 1 } else { 0 }
}
