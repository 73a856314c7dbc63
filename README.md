# doorbell
This package turns the output of an emulated sound chip into clean audio. Such a chip runs at
megahertz rates, and if you simply sample it, its high harmonics fold down into false tones. With
this package, you record only its edges, which are the moments when its output jumps. Each edge adds
a smoothed step to a buffer, and you read 16-bit samples from that at any sample rate.

The buffer works with any chip of your own. The package also has an invented doorbell chip, with
three chimes.

## Turn your chip's edges into samples
Make a program, and add the package to it. Stet checks it as it's added, which takes up to a minute.

    stet new player tool empty
    cd player
    stet add PATH/TO/THIS/FOLDER sound/doorbell

Put this in src/main.stet, and run it with `stet run`. It plays a second of a square wave. For each
frame, it adds that frame's edges, advances to the frame's end, and reads the samples that are ready.
```stet
import sound/doorbell { Buffer }

const frame = 29_830  // Clocks in a sixtieth of a second.

fn main() {
  var buffer = Buffer.new(clock_rate: 1_789_773, sample_rate: 48_000, capacity: 1024)
  var samples = [i16(0); 1024], next_flip = 0, total = 0
  for _ in 0..60 {
    while next_flip < frame {
      target = if buffer.level > 0 { -8000 } else { 8000 }
      buffer.add_edge(next_flip, target - buffer.level)
      next_flip += 2034  // Half a period of 440 Hz.
    }

    buffer.advance(frame)
    next_flip -= frame
    total += buffer.read(edit samples)  // Send that many samples to your audio device.
  }

  Console.print("{total} samples")
}
```
It prints this:
```text
48000 samples
```
The other examples on this page run in the same way. `stet run` doesn't optimize, so use `stet build`
when speed matters. These are a buffer's calls.

| Call | What it does |
|-|-|
| `add_edge(clocks, delta)` | Records a jump of up to ±65,535, some clocks from now. Edges can come in any order |
| `advance(clocks)` | Moves "now" on, which makes the samples before it ready |
| `read(edit out)` | Takes as many ready samples as fit, and returns how many |
| `ready()` | How many samples can be read |
| `room()` | The most clocks that `add_edge` and `advance` accept. Past it, or before 0, they fail with `DoesNotFit` |
| `clocks_until(samples)` | How far to advance for that many to be ready, up to the capacity. It's within `room()` unless the clock is slower than the samples |
| `set_rates(clock_rate, sample_rate)` | Counts later clocks at new rates. While an edge lies later than now, it fails with `EdgesAhead` |
| `clock_rate()`, `sample_rate()` | The rates. Pass one to `set_rates` to change only the other |
| `set_capacity(capacity)` | Grows or shrinks the buffer. If the ready samples or an edge wouldn't fit, it fails with `CapacityTooSmall` |
| `capacity()` | The most samples that can be ready |
| `level`, `is_settled()` | The sum of all edges, and whether they have all been read out |

The filter is flat to a third of the sample rate, and stops at half of it. An edge is spread over 32
samples, and is halfway up 14.5 samples after its time, so advance by 32 more samples to hear the
last one out. No steady offset is removed.

**Keep your chip's output within ±18,000.** At a steady clock rate, no wave of any shape within that
clips. A louder one may, even though it fits in 16 bits, and then has loud false tones. A step
overshoots by 9%, and the ripples of several steps can add up to 75%.

## Keep a device's queue filled
An emulator follows its display, and the audio device has a clock of its own, so its queue slowly
runs dry or overflows. To cure that, nudge the sample rate at the start of each frame.
```stet
import sound/doorbell { Buffer, choose_sample_rate }

const clock_rate = 1_789_773
const device_rate = 48_000
const frame = 29_781  // Sixty of these come 78 samples short of a second.

fn main() {
  var buffer = Buffer.new(clock_rate, device_rate, capacity: 1024)
  var samples = [i16(0); 1024], next_flip = 0
  var queued = 2048  // This stands in for your device. Ask it how many samples it has queued.
  for refresh in 0..3600 {
    speed = if 600 <= refresh < 900 { 4 } else { 1 }  // Fast-forward for five seconds.
    buffer.set_rates(speed * clock_rate, choose_sample_rate(device_rate, queued, wanted: 2048))
    for _ in 0..speed {
      while next_flip < frame {
        target = if buffer.level > 0 { -8000 } else { 8000 }
        buffer.add_edge(next_flip, target - buffer.level)
        next_flip += 2034
      }

      buffer.advance(frame)
      next_flip -= frame
    }

    queued += buffer.read(edit samples)  // Send that many samples to the device.
    queued -= 800                        // It plays these while you wait for the display.
  }

  Console.print("{queued} samples are queued after a minute.")
}
```
It prints this:
```text
1377 samples are queued after a minute.
```
`choose_sample_rate` adds rate × (wanted − queued) / (200 × wanted) to the device's rate, with that
nudge rounded toward zero. A queue of more than twice what you want counts as twice, so the pitch
never moves by more than half a percent, and a larger mismatch can't be made up. The answer is at most
2^32. The queue settles where the nudge matches the mismatch, which here is about 1,374 samples.

**To fast-forward,** multiply the clock rate by the speed, and run that many frames for each one that
you show, as above. The device gets as many samples as before, at a higher pitch. A double-speed mode
is the same change, with twice the clocks in each frame. For a doorbell, divide its sample rate by the
speed.

A change takes effect now. Ready samples, the level and the capacity stay, and every edge keeps its
place among the samples and sounds out in full. The part of a sample that has passed carries over
exactly, except that a new clock rate C rounds it down to a multiple of 1/C.

A change is refused while any edge lies later than now, even one of size 0 or one that another
cancels. That changes nothing, and `EdgesAhead.clocks` is the fewest clocks to advance first. Asking
for the rates that the buffer already has always succeeds.

## Change the capacity
You can ask for any capacity that a new buffer takes, even in the middle of a frame. So when an edge
or a stretch doesn't fit, make room and try it again.
```stet
import sound/doorbell { Buffer }

const frame = 29_781

fn main() {
  var buffer = Buffer.new(clock_rate: 1_789_773, sample_rate: 48_000, capacity: 1024)
  var samples = [i16(0); 2048]
  buffer.set_rates(buffer.clock_rate(), 96_000)  // The player has moved to a faster device.
  while buffer.room() < frame { buffer.set_capacity(2 * buffer.capacity()) }
  buffer.advance(frame)
  count = buffer.read(edit samples)
  Console.print("{count} samples, from a buffer of {buffer.capacity()}")

  buffer.set_capacity(1024)  // They've been read, so it can shrink.
}
```
It prints this:
```text
1597 samples, from a buffer of 2048
```
A change takes effect now, and `room()`, what fits and the limit on `clocks_until` all follow it. The
rates, the part of a sample that has passed, the level and all the sound that you've added stay.

Growing is never refused. Shrinking is refused if more samples are ready than the new capacity, or if
an edge that you've added wouldn't fit in it, even one of size 0 or one that another cancels. That
changes nothing, and `CapacityTooSmall.needed` is the least capacity that would do. To go below that,
advance to your last edge and read first. You needn't wait for the sound to settle.

A change allocates what a new buffer of that capacity would, and only then frees all that the buffer
had, so it's best not to make one in an audio callback. Stet's allocator may keep some of that memory
for reuse, and not return it to the system at once. Asking for the capacity that the buffer already
has changes nothing, and allocates nothing.

## Ring the doorbell
A `Doorbell` plays tunes on the package's own chip, and has a buffer inside it.
```stet
import sound/doorbell { Chime, Doorbell }

fn main() {
  var bell = Doorbell.new(48_000), block = [i16(0); 800], blocks = 0
  bell.ring(Chime.ding_dong.notes())
  while bell.is_ringing() {
    bell.render(edit block)  // Send these mono samples to your audio device.
    blocks += 1
  }

  Console.print("It rang for {blocks} blocks.")
}
```
It prints this:
```text
It rang for 310 blocks.
```
For a tune of your own, pass `ring` a list of `Note { voice, tone, wait_ms }`, where a tone comes
from `Tone.of(hertz, volume, half_life)`. A tone with no half-life holds until its voice is struck
again, so end it with a note of volume 0. The doorbell rings until the last note's wait has been
played too, so a tune that you repeat can end with a rest. Each wait is rounded down to a whole clock.

Ringing again drops what's left of the last tune, including that wait. Voices that fade go on, however
slowly they fade, and those that hold are hushed on the next clock, as the new tune begins. So
`ring([])` stops a held tone. To hold one under several tunes, drive the chip yourself.

`set_sample_rate(rate)` changes the sample rate from the next clock, and `sample_rate()` reads it
back. It's never refused, and the tune goes on with every note and flip on the same clock.

To hear the chimes, run these in the package's folder. You can also ask for `ding_dong` or `trill`.

    stet build demo/main.stet -o tmp/ring
    tmp/ring westminster tmp/bell.wav

The second writes a WAV file, and prints `Saved 9.0 seconds of westminster.`

## Drive the chip yourself
A `Chip` has four voices, and counts at `clock_rate`, which is 3,579,545 Hz. Make its buffer with
that rate. `strike(voice, tone)` starts a voice, `hush(voice)` stops it, and
`run(clocks, edit buffer)` adds the edges and advances the buffer. A `Tone` holds a voice's three
registers: its half period in clocks, its volume up to 4095, and how much it fades at each flip. A
voice stops once its volume has faded below 1.

No tone plays above 200 kHz. Striking a voice with a half period of 8 clocks or fewer is the same as
hushing it, on the chip or in a tune, at every sample rate. You can still make such a tone, so a
sweep upward goes silent there and doesn't fail. Fast-forwarding, or striking and hushing a voice
every few clocks, can still make a faster wave.

## Save a state, and go back to it
**Save a chip and its buffer together, and put both back together.** That goes for a chip of your own
too. The buffer holds the sum of the chip's jumps, so a chip that goes back without it leaves a steady
offset. Those add up each time until the sound clips, and nothing detects it.
```stet
import sound/doorbell { Buffer, Chip, Tone, clock_rate }

fn main() {
  var chip = Chip.new(), buffer = Buffer.new(clock_rate, 48_000, capacity: 1024)
  chip.strike(0, Tone { half_period: 4068, volume: 4095 })
  chip.run(1000, edit buffer)
  saved = (copy chip, copy buffer)

  chip.run(5000, edit buffer)
  (chip, buffer) = copy saved
  Console.print("The level is {buffer.level} again.")
}
```
It prints this:
```text
The level is 4095 again.
```
A `Doorbell` holds both, so one copy of it is enough.

## Speed
Work follows the edges and the samples. Once a buffer is made, no call's work follows its capacity,
except that of a change to another capacity.

These times are for optimized builds at 48 kHz, on one core of a shared Xeon with AVX-512. They vary
by a fifth or more from run to run. The programs in bench/ measure them.

| Sound | Time |
|-|-:|
| An hour of a five-channel chip, with 240 million edges, including the chip's own work | 4 s |
| Five hours of the three chimes, rung every five seconds | 1 s |
| Ten minutes of ding-dong, rung every two seconds | 0.05 s |
| The same, rendered one sample at a time | 1.3 s |
| Ten minutes of four voices at 20 kHz | 0.8 s |
| Ten minutes of four voices at 199 kHz, which is the chip's worst case | 17 s |
| Ten minutes of two busy voices that cancel exactly, fed by scanlines | 2.7 s |
| Five million edges, scattered over ten minutes of one buffer in no order | 1.4 s |

The buffer is fastest when you add a frame's edges and then read its samples together. The program
that plays the first two rows peaks at half a megabyte. A change of rates takes about 13 ns, and a
change of capacity takes about 9 ns for each sample up to the last edge.

You can ask `is_settled` after every edge, stretch or read, since it never looks through more than
the next 2,080 samples. With that much asking, ten minutes of a busy voice takes under a second. The
slowest case in slow/ten_minutes_of_asking.sh is two busy voices that cancel, which takes 5 to 10 s.

## What's proved
These hold for the code that you call, at every rate and size, and for any order of calls.

1. **The level can't drift.** A buffer settles within 32 samples of its last edge. From then until the
   next edge, every sample is exactly the sum of all the edges, clipped to 16 bits. `is_settled` is
   true exactly when the sound is at that sum and will stay there.
2. **Every sample follows from the edges.** An edge adds one step from a table, scaled by its delta,
   and changes no other sound. The step starts at the edge's time, rounded down to 1/4096 of a
   sample. `read` gives the sum of the steps, rounded and clipped.
3. **The sizes of calls make no difference.** Two short stretches, reads, runs of the chip or renders
   give the same samples as one long one, and leave the same sound to come.
4. **A refusal does no harm.** An edge, a stretch or a change of rates or capacity is refused exactly
   when this page says so, and nothing changes. A refused change names the fewest clocks to advance
   first, or the least capacity that would do.
5. **The time is exact.** No part of a sample is ever gained or lost, except that a new clock rate C
   rounds the time down to a multiple of 1/C of a sample.
6. **A change of rates or capacity leaves the sound that you've added as it is.** A buffer that has
   grown or shrunk gives the same samples as one that always had its largest capacity, given the same
   reads and the same accepted edges, stretches and changes of rates.

These are proved too:
- The chip and the doorbell sound exactly as they would if they were run one clock at a time, with
  each note struck on its clock. A tone above 200 kHz hushes its voice.
- Unless it's rung again, a doorbell rings until all of its tune's waits have been played. Once it has
  stopped, every sample is 0. A tune that ends on a new doorbell also ends when it's rung in the
  middle of any other, but how soon is only tested.
- `choose_sample_rate` follows its formula, stays within half a percent of the device's rate, and
  never nudges the wrong way.
- Every call ends, and nothing panics except as the last section says. `add_edge`, `advance`, `read`,
  `run`, `render` and changes of rates never allocate.

**The proofs don't say that the sound is free of false tones.** Of the table, they only know that each
step takes 32 samples and rises by the same total, so they'd hold for a bad filter too. They start
from a `Tone`'s registers, and not from its pitch and half-life. They say nothing about speed, or
about a call that runs out of memory or panics because a sum has overflowed.

## What's only tested
1. **False tones are too quiet to notice.** At sample rates from 44.1 kHz up, with clocks from 1 to
   8 MHz, all of them together measure at least 80 dB below a loud note up to 4 kHz, 75 dB below one
   up to 20 kHz, and 55 dB below one up to 200 kHz. Simply sampling a 1 kHz note leaves them only
   17 dB down. The limits hold again 32 samples after a change of rates, but they have gaps:
   - They're for a note that's held for some seconds and doesn't clip. One voice at full volume only
     just meets them, and at rare rates a tenth of a second can measure 1.3 dB worse. A quieter voice
     may not meet them, because of the rounding to 16 bits.
   - Above 20 kHz, false tones rise by 6 dB an octave, so it's best to mute your own chip above
     200 kHz too. At an unlucky rate, a wave of 1.79 MHz leaves them only 40 dB down.
2. **No wave within ±18,000 clips** at a steady clock rate. A test works out the worst one from the
   table, and its loudest sample is 31,588. The doorbell's four voices stay within that level.
3. **Ten minutes of sound takes seconds,** even if you ask `is_settled` after every edge, stretch and
   read. A change of capacity allocates just what a new buffer does, and shrinking gives memory back.
4. **A program that adds the package can be proved and released.** slow/every_program.sh tries each
   example on this page, a program that can make any call, and programs that make just one or two.

The tests also cover the filter's shape, the pitch and fade from `Tone.of`, keeping a device's queue
filled for an hour, going back to a saved state, and that a million edges don't overflow. They compare
the buffer and the chip with separate plain versions too, in case a claim says the wrong thing.

To check the package yourself, run `stet prove` and then `stet test --scripts` in its folder.

## What's checked at run time
A number outside its type's range panics, as does asking `clocks_until` for more than the capacity.
So does a sum that outgrows 64 bits, which takes billions of the largest edges in one direction.
Edges are added in batches, so that panic may come from a later `add_edge`, `read` or
`set_capacity`. It's the one call of `panic` that `stet add` reports.
