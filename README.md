# doorbell
Renders a sound chip's megahertz square waves as clean audio. Sampling such a chip directly folds
its high harmonics down into false tones. This package records only the moments when the output
changes, adds a band-limited step to a difference buffer for each, and sums that buffer once. It
comes with an invented doorbell chip, and its buffer works with any chip of your own.

Add it to a program with `stet add PATH/TO/THIS/FOLDER sound/doorbell`. That checks its proofs, which
takes about a minute. To hear it first:

    stet build demo/main.stet -o tmp/ring
    tmp/ring westminster bell.wav    # or ding_dong, or trill

## Ring the doorbell
```stet
import sound/doorbell { Chime, Doorbell }

fn main() {
  var bell = Doorbell.new(48_000), block = [i16(0); 800], blocks = 0
  bell.ring(Chime.ding_dong.notes())
  while bell.is_ringing() {
    bell.render(edit block)  // Send these mono samples to your audio device.
    blocks += 1
  }

  Console.print("It rang for {blocks} blocks.")
}
```
For a tune of your own, pass `ring` a list of `Note { voice, tone, wait_ms }`, where a tone comes
from `Tone.of(hertz, volume, half_life)`. A tone with no half-life holds until its voice is struck
again, so end it with a note of volume 0. The doorbell rings until the last note's wait has been
played too, so a tune that you repeat can end with a rest.

Ringing again drops what's left of the last tune, including that wait. Voices that fade go on, however
slowly they fade, and those that hold are hushed on the next clock, as the new tune begins. So
`ring([])` stops a held tone. To hold one under several tunes, drive the chip yourself.

`set_sample_rate(rate)` changes the sample rate from the next clock, and `sample_rate()` reads it
back. It's never refused, and the tune goes on with every note and flip on the same clock.

## Use the buffer in your emulator
```stet
import sound/doorbell { Buffer }

const frame = 29_830  // Clocks in a sixtieth of a second.

fn main() {
  var buffer = Buffer.new(clock_rate: 1_789_773, sample_rate: 48_000, capacity: 1024)
  var samples = [i16(0); 1024], next_flip = 0, total = 0
  for _ in 0..60 {
    while next_flip < frame {
      target = if buffer.level > 0 { -8000 } else { 8000 }
      buffer.add_edge(next_flip, target - buffer.level)
      next_flip += 2034  // Half a period of 440 Hz.
    }

    buffer.advance(frame)
    next_flip -= frame
    total += buffer.read(edit samples)
  }

  Console.print("{total} samples")
}
```

| Call | What it does |
|-|-|
| `add_edge(clocks, delta)` | Records a jump of up to ±65,535, some clocks from now. Edges can come in any order |
| `advance(clocks)` | Moves "now" on, which makes the samples before it ready |
| `read(edit out)` | Takes as many ready samples as fit, and returns how many |
| `ready()` | How many samples can be read |
| `room()` | The most clocks that `add_edge` and `advance` accept. Past it, or before 0, they fail with `DoesNotFit` |
| `clocks_until(samples)` | How far to advance for that many to be ready, up to the capacity. It's within `room()` unless the clock is slower than the samples |
| `set_rates(clock_rate, sample_rate)` | Counts later clocks at new rates. While an edge lies later than now, it fails with `EdgesAhead` |
| `clock_rate()`, `sample_rate()` | The rates. Pass one to `set_rates` to change only the other |
| `set_capacity(capacity)` | Grows or shrinks the buffer. If the ready samples or an edge wouldn't fit, it fails with `CapacityTooSmall` |
| `capacity()` | The most samples that can be ready |
| `level`, `is_settled()` | The sum of all edges, and whether they have all been read out |

The filter is flat to a third of the sample rate, and stops at half of it. An edge is spread over 32
samples, and is halfway up 14.5 samples after its time, so advance by 32 more samples to hear the
last one out. No steady offset is removed.

**Keep your chip's output within ±18,000.** At a steady clock rate, no wave of any shape within that
clips. A louder one may, even though it fits in 16 bits, and then has loud false tones. A step
overshoots by 9%, and the ripples of several steps can add up to 75%.

## Keep a device's queue filled
An emulator follows its display, and the audio device has a clock of its own, so its queue slowly
runs dry or overflows. To cure that, nudge the sample rate at the start of each frame.
```stet
import sound/doorbell { Buffer, choose_sample_rate }

const clock_rate = 1_789_773
const device_rate = 48_000
const frame = 29_781  // Sixty of these come 78 samples short of a second.

fn main() {
  var buffer = Buffer.new(clock_rate, device_rate, capacity: 1024)
  var samples = [i16(0); 1024], next_flip = 0
  var queued = 2048  // This stands in for your device. Ask it how many samples it has queued.
  for refresh in 0..3600 {
    speed = if 600 <= refresh < 900 { 4 } else { 1 }  // Fast-forward for five seconds.
    buffer.set_rates(speed * clock_rate, choose_sample_rate(device_rate, queued, wanted: 2048))
    for _ in 0..speed {
      while next_flip < frame {
        target = if buffer.level > 0 { -8000 } else { 8000 }
        buffer.add_edge(next_flip, target - buffer.level)
        next_flip += 2034
      }

      buffer.advance(frame)
      next_flip -= frame
    }

    queued += buffer.read(edit samples)  // Send that many samples to the device.
    queued -= 800                        // It plays these while you wait for the display.
  }

  Console.print("{queued} samples are queued after a minute.")
}
```
`choose_sample_rate` adds rate × (wanted − queued) / (200 × wanted) to the device's rate, with that
nudge rounded toward zero. A queue of more than twice what you want counts as twice, so the pitch
never moves by more than half a percent, and a larger mismatch can't be made up. The answer is at most
2^32. The queue settles where the nudge matches the mismatch, which here is about 1,374 samples.

**To fast-forward,** multiply the clock rate by the speed, and run that many frames for each one that
you show, as above. The device gets as many samples as before, at a higher pitch. A double-speed mode
is the same change, with twice the clocks in each frame. For a doorbell, divide its sample rate by the
speed.

A change takes effect now. Ready samples, the level and the capacity stay, and every edge keeps its
place among the samples and sounds out in full. The part of a sample that has passed carries over
exactly, except that a new clock rate C rounds it down to a multiple of 1/C.

A change is refused while any edge lies later than now, even one of size 0 or one that another
cancels. That changes nothing, and `EdgesAhead.clocks` is the fewest clocks to advance first. Asking
for the rates that the buffer already has always succeeds.

## Change the capacity
You can ask for any capacity that a new buffer takes, even in the middle of a frame. So when an edge
or a stretch doesn't fit, make room and try it again.
```stet
import sound/doorbell { Buffer }

const frame = 29_781

fn main() {
  var buffer = Buffer.new(clock_rate: 1_789_773, sample_rate: 48_000, capacity: 1024)
  var samples = [i16(0); 2048]
  buffer.set_rates(buffer.clock_rate(), 96_000)  // The player has moved to a faster device.
  while buffer.room() < frame { buffer.set_capacity(2 * buffer.capacity()) }
  buffer.advance(frame)
  count = buffer.read(edit samples)
  Console.print("{count} samples, from a buffer of {buffer.capacity()}")

  buffer.set_capacity(1024)  // They've been read, so it can shrink.
}
```
A change takes effect now, and `room()`, what fits and the limit on `clocks_until` all follow it. The
rates, the part of a sample that has passed, the level and all the sound that you've added stay.

Growing is never refused. Shrinking is refused if more samples are ready than the new capacity, or if
an edge that you've added wouldn't fit in it, even one of size 0 or one that another cancels. That
changes nothing, and `CapacityTooSmall.needed` is the least capacity that would do. To go below that,
advance to your last edge and read first. You needn't wait for the sound to settle.

A change allocates what a new buffer of that capacity would, and then frees all that the buffer had.
Stet's allocator may keep some of that for reuse, and not return it to the system at once. So it's
best not to make one in an audio callback. Asking for the capacity that the buffer already has changes
nothing, and allocates nothing.

## Drive the chip yourself
A `Chip` has four voices, and counts at `clock_rate`, which is 3,579,545 Hz. Make its buffer with
that rate. `strike(voice, tone)` starts a voice, `hush(voice)` stops it, and
`run(clocks, edit buffer)` adds the edges and advances the buffer. A `Tone` holds a voice's three
registers: its half period in clocks, its volume up to 4095, and how much it fades at each flip.

The chip can't swing faster than 200 kHz. Striking a voice with a half period of 8 clocks or fewer is
the same as hushing it, on the chip or in a tune, at every sample rate. You can still make such a
tone, so a sweep upward goes silent there and doesn't fail.

## Save a state, and go back to it
**Save a chip and its buffer together, and put both back together.** That goes for a chip of your own
too. The buffer holds the sum of the chip's jumps, so a chip that goes back without it leaves a steady
offset. Those add up each time until the sound clips, and nothing detects it.
```stet
import sound/doorbell { Buffer, Chip, Tone, clock_rate }

fn main() {
  var chip = Chip.new(), buffer = Buffer.new(clock_rate, 48_000, capacity: 1024)
  chip.strike(0, Tone { half_period: 4068, volume: 4095 })
  chip.run(1000, edit buffer)
  saved = (copy chip, copy buffer)

  chip.run(5000, edit buffer)
  (chip, buffer) = copy saved
  Console.print("The level is {buffer.level} again.")
}
```
A `Doorbell` holds both, so one copy of it is enough.

## Speed
An edge takes about 4 ns and a sample 0.1 ns, if you add a frame's edges and then read its samples.
Reading after every edge takes about 20 ns for the pair, and samples that clip take about 1 ns each.
These times are at 48 kHz, on one core of an EPYC with AVX-512. With only AVX2, the session as a whole
takes about a tenth longer.

Once a buffer is made, no call's work follows its capacity, except that of a change to another
capacity.

You can ask `is_settled` after every edge, stretch or read. Most answers take a nanosecond or two. The
most that one can cost is a look through the next 2,080 samples, which takes about 0.2 µs, and that's
usually when edges have cancelled. The slowest case tried is two busy voices in opposite phase, asked
after each of 80 million edges, where ten minutes of sound takes 6 to 13 s.

Asking only reads the buffer, so the other calls keep track whether or not you ask. Three uses are
slower for it. For ten minutes of sound:
- Reading or rendering one sample at a time takes about 0.35 s more, which is up to half as long again.
- Voices that cancel exactly and are fed in short stretches take two or three times as long, since
  their edges are added at once. Two busy ones, fed by scanlines, take 1.8 s.
- So do edges that are scattered over a long recording in no order. Five million take 1.2 s.

The table was timed on one core of a shared Xeon with AVX-512, which is about half as fast as that
EPYC. A change of rates takes about 30 ns there, and a change of capacity about 5 ns for each sample
up to the last edge.

| Sound | Time |
|-|-:|
| An hour of a five-channel chip, with 240 million edges. Over half of this is the chip's own loop | 4.0 s |
| Five hours of the three chimes, rung every five seconds | 0.7 s |
| Ten minutes of ding-dong, rung every two seconds | 0.04 s |
| Ten minutes of four voices at 20 kHz | 0.9 s |
| Ten minutes of four voices at 199 kHz, the highest note, which is the worst case | 17 s |

The first two are the session in bench/session.stet, whose whole process peaks at 330 KB. The table of
responses is 128 KB of that. The rest are from bench/main.stet.

## What's proved
These are proved of the code that you call, for every rate, size and order of calls.

The buffer:
- **The level can't drift.** A buffer settles within 32 samples of its last edge. From then until the
  next edge, every sample is exactly the sum of all the edges, clipped to 16 bits. `is_settled` is
  true exactly when the sound is at that sum and will stay there.
- **Every sample follows from the edges, settled or not.** An edge adds one smoothed step from a
  table, scaled by its delta, and changes no other sound. The step starts at the edge's time, rounded
  down to 1/4096 of a sample. `read` gives the sum of the steps, rounded and clipped, and leaves the
  rest of the sound and of `out` alone.
- **The sizes of calls make no difference.** Two short stretches, reads, runs of the chip or renders
  give the same samples as one long one, and leave the same sound to come, even if you then add edges,
  ring again or change the rates. It makes no difference whether an edge is added before a stretch
  ends or after, or whether samples are read before a change of rates or after.
- An edge or a stretch is refused exactly when it's in the past or would overfill the buffer, and a
  refusal changes nothing, in the buffer or the chip. Once you've read all that's ready, there's room
  to advance, unless one clock makes more samples than the capacity.
- A buffer's time is exact. Neither advancing nor reading gains or loses any part of a sample.
  However often the sample rate changes, the samples made are the sum of clocks × sample rate / clock
  rate, rounded down once. A new clock rate C rounds the time down to a multiple of 1/C of a sample.

Changes of rates and capacity:
- **A change of rates leaves the sound that you've added as it is,** and the level, the ready samples
  and the capacity too. A settled buffer stays settled. A doorbell never refuses a change, keeps its
  place in its tune, and stays at rest if it was.
- A buffer refuses new rates exactly when an edge lies later than now. The refusal changes nothing,
  and names the fewest clocks to advance first, for which there's always room. Asking for the same
  rates always succeeds, and changes nothing.
- **A change of capacity leaves the sound that you've added as it is,** and the level, the rates and
  the time too. A buffer that has grown or shrunk gives the same samples as one that always had its
  largest capacity, given the same reads and the same accepted edges, stretches and changes of rates.
- A capacity is refused exactly when the ready samples or an edge wouldn't fit, so growing never is.
  A refusal names the least that would do. It changes nothing, and nor does asking for the same
  capacity.
- `choose_sample_rate` follows its formula, stays within half a percent of the device's rate, and
  never nudges the wrong way.

The chip and the doorbell:
- They sound exactly as they would if they were run one clock at a time, with each note struck on its
  clock. Left alone, a voice stops only once its volume has faded below 1. `hush` stops that voice
  alone, on the next clock.
- At the chip's own clock rate, no voice plays a tone above 200 kHz. Striking one with a half period
  of 8 clocks or fewer is the same as hushing it. Fast-forwarding, or striking a voice every few
  clocks, can still make a faster wave.
- A doorbell is ringing exactly while it has a note to strike, a wait to finish, a voice that hasn't
  stopped or sound that hasn't settled. After that, every sample is 0 until it's rung.
- Unless it's rung again, it rings until its chip has played all of the tune's waits, each rounded
  down to a whole clock, even if the sample rate changes on the way.
- Ringing hushes each voice that has no fade, on the next clock, and leaves the others as they were.
- **A tune that ends on a new doorbell also ends when it's rung in the middle of any other,** even if
  the sample rate changes on the way. How soon is only tested: it ends once the earlier notes have
  faded too. The proof allows it over ten thousand years, to cover the slowest fade.

All calls:
- Every call ends, and nothing panics except as the last section says. `add_edge`, `advance`, `read`,
  `run`, `render` and changes of rates never allocate.

Where the proofs stop:
- They don't say that the sound is free of false tones. Of the table, they only know that each step
  takes 32 samples and rises by the same total, so they'd hold for a bad filter too.
- They say nothing of a call that runs out of memory, or panics because a sum has overflowed. That
  real loads don't overflow is only tested.
- They start from a `Tone`'s registers, and not from its pitch and half-life.
- They say nothing about speed.

## What's only tested
- False tones. At sample rates from 44.1 kHz up, with clocks from 1 to 8 MHz, all of them together
  measure at least 80 dB below a loud note up to 4 kHz, and 75 dB below one up to 20 kHz. Simply
  sampling a 1 kHz note leaves them only 17 dB down. A voice at full volume just meets those
  limits over a few seconds, though at rare rates a tenth of a second can measure 1.3 dB worse. A
  quieter one may not meet them, because of the rounding to 16 bits.
- Those limits are for sound that doesn't clip. At ±25,000, a 12.4 kHz note with a duty of a quarter
  clips, and leaves false tones only 34 dB down.
- No wave within ±18,000 clips at a steady clock rate. A test works out the worst one from the table,
  and its loudest sample is 31,588.
- Above 20 kHz, the limit rises by 6 dB an octave, to 55 dB down at 200 kHz, where the doorbell's
  chip stops. It goes on rising for faster waves that your own chip puts in a buffer, so it's best to
  mute those too. One of 1.79 MHz leaves something at least 55 dB down at 44.1, 48 and 96 kHz, but
  only 40 dB down at an unlucky rate. Fast-forwarding can take the doorbell's chip past 200 kHz too.
- Once a change of rates is 32 samples past, the limits on false tones are those of the new rates.
- The work of a change of rates doesn't grow with the capacity.
- A change of capacity allocates just what a new buffer does, and shrinking gives the memory back.
  Asking for the same capacity allocates nothing.
- Choosing the sample rate in each frame keeps a device's queue filled for an hour.
- The filter's shape, and that an edge is halfway up after 14.5 samples.
- `Tone.of` gives the right pitch and fade. The voices can't clip, and a tune of fading notes comes
  to an end.
- Work follows the edges and samples, ordinary sound takes the fast paths, and ten minutes of ringing
  takes seconds. So does ten minutes of asking `is_settled` after each edge, stretch and read.
- A chip and its buffer that are put back together play the same samples again.
- Real loads don't overflow. The tests go up to a million edges, and to a thousand of the largest in
  one direction. The panic for an overflow is tested from sums that start near the limit.
- A new program can add the package, and be proved and released, with no proof remembered.
  test/as_a_user.sh tries two of the examples above, one of them under `must terminate`.
  slow/every_program.sh tries all five, a program that can make any call, and programs that make just
  one or two.

Tests also compare the buffer and the chip with separate plain versions, in case a claim says the
wrong thing.

## What's checked at run time
A number outside its type's range panics, as does asking `clocks_until` for more than the capacity.
So does a sum that outgrows 64 bits, which takes billions of the largest edges in one direction.
Edges are added in batches, so that panic may come from a later `add_edge`, `read` or
`set_capacity`. It's the one call of `panic` that `stet add` reports.
