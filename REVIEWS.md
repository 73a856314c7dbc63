# Reviews

## 2027-01-06, of fcb588f
I found one bug, which is slow work on a rare input. I found no wrong sample, lost sound or panic.

### What I tried
I used optimized builds of a separate program that had the package by `stet add`.
- README.md's four examples, the demo's three WAV files and bench/main.stet. All are as described.
- 4.9 million calls on 6,000 buffers, against a model in Python with its own table and exact
  integers. They had rates from 1 to 2^32, capacities from 1 to about 3,000, piles of the largest
  edges on one clock, cancelled edges, times on and just past each limit, and changes of rates and
  capacity in between. Every sample, refusal and query agreed.
- 2,000 doorbells against a model too, rung again and given new rates in the middle of tunes, with
  extreme tones and waits. Every sample and `is_ringing` agreed.
- A full buffer of 2^30 with a clock of 2^32, given new rates, shrunk by one, read out and shrunk to
  1. It took 6 s, and its last edge sounded out in full.
- False tones for every half period from 9 to 699 at 44.1 and 48 kHz, and for a few notes at nudged
  rates and with clocks from 31 kHz to 2^32. All met rule 1.
- Four voices struck in step with the filter's ripple, to make them clip. They peaked at 26,078.
- `Tone.of` and `choose_sample_rate` at their extremes, with NaN and infinity as pitches.

### Bug
1. **Two edges that cancel after a silence can make reading a large buffer take minutes.**
   - Input: make a buffer of 3,579,545, 48,000 and 28,800,000, which is ten minutes. For its first 540
     seconds, add +9,000 and -9,000 in turn, every 4,068 clocks. Add +100 and -100, both at clock
     2,147,727,000, which is 600 seconds. Until `is_settled()`, advance by `clocks_until(800)` and read
     800 samples, as test/one_large_buffer.stet does.
   - Right answer: it takes seconds at most. SPEC.md and rule 6 say that work follows the edges and
     samples. With the +100 one clock earlier, the loop takes 0.023 s.
   - What it did: it took 320 s. It stopped at the right place.
   - The chip can cause it too. Strike two voices with half period 4,068, volume 4,095 and no fade,
     4,068 clocks apart, and run a minute into one buffer. Reading all of that in blocks of 800, and
     asking `is_settled()` before each, took 23 s. Half a minute took 4.5 s. With the voices 4,067
     clocks apart, a minute took 0.002 s.
   - README.md says that `is_settled` looks back past edges that cancel, but not that a single pair can
     cost minutes. A `Doorbell`, or a buffer of a few frames, is too small to suffer.

### For the owner to decide
README.md or NOTES.md names each of these gaps, so I don't count them as bugs.
1. **A wave that fits in 16 bits can still clip, and then has loud false tones.** In a buffer of
   3,579,545 and 48,000, a square wave of ±32,767 leaves them 34 dB down at 1 kHz, and 22 dB down at
   10 kHz. At ±26,000, 10 kHz leaves them 52 dB down. At ±25,000, all four pitches that I tried met
   the limits. The doorbell's chip is never that loud. Is a warning in README.md enough?
2. **Fast-forwarding takes the chip past rule 1.** Strike four voices with half period 9 and volume
   4,095, and multiply the buffer's clock rate as README.md says. False tones are 53 dB down at twice
   the speed and 44,958 Hz, 47 dB at four times and 44,861 Hz, and 41 dB at eight times and 44,667 Hz.
   That last is as loud as the whistle that you had muted. At exactly 44.1 and 48 kHz, they're over
   61 dB down at all three speeds. Should rule 1 hold while fast-forwarding?
3. **Ringing twice can still leave a long drone, if the tone fades slowly.** A tune plays 440 Hz at
   volume 3,000 on voice 3, and ends it after 500 ms with volume 0. Ring the trill 100 ms in. With a
   half-life of 5 s, the bell rings for 57 s. With one of a minute it rings for 11.5 minutes, and with
   the slowest fade for 40 hours. You asked for fading voices to go on. Does that go for these too?
4. **The process may keep the memory after a shrink.** Grow a buffer by 48,000 samples for each of 200
   seconds recorded, read it out and shrink it to 1,024. In a program that stayed busy, 34 MB was
   still resident 40 s later. In one that had made other recordings first, 272 MB was resident just
   after the shrink, and 1.4 MB after a sleep of 20 s. Is that "my memory back"?
5. **With a slow clock, a shrink can leave a buffer with no room.** A buffer of 1,000, 48,000 and 100
   accepts a capacity of 10. It then has nothing to read, and refuses to advance by one clock. Growing
   it to 48 frees it. You accepted this of a new buffer. Should a shrink be allowed to do it?

## 2027-01-07, of c6b6d9b
I looked where the last review didn't, and found one more bug, which is also slow work in
`is_settled()`. I found no wrong sample, lost sound or unexpected panic. The code hasn't changed since
that review, so its bug and its five questions still stand.

### What I tried
I used a separate program that had the package by `stet add`. The times are from optimized builds,
unless I say otherwise.
- The same random calls on 3,000 buffers and 3,000 doorbells, in plain, `--no-avx512`, `--min` and
  `--dev` builds, and the first 300 of each under `stet run --wasm` and `--js`. They read into slices
  at odd offsets, and went back to saved copies. Every build gave the same samples and answers.
- `stet release` of a caller, which passes, and a build for arm64, which I didn't run.
- Ten minutes of ding-dong under `stet run`: 1.3 s as Wasm and 12 s as JavaScript, with the native
  checksum.
- A number just outside its range, for each kind of argument. Each panics or fails as README.md says.
- A billion edges of +65,535 on one clock, a shrink, and a billion of -65,535. They left no trace.
- False tones of one voice at 300,000 random notes and nudged rates, and in 2,700 cases whose period
  is, or nearly is, a simple fraction of samples. Held for five seconds, the 300 worst all met rule 1,
  the closest by 0.2 dB.
- A tune of two million notes, an hour recorded by doubling the capacity, and a thousand changes to
  2^30 and back. None took two seconds.
- The demo with a link, a folder, a missing folder, a named pipe, /dev/stdout and a name that isn't
  UTF-8. Each gives a WAV file or a clear error. On /dev/stdout, the "Saved" line follows the sound.

### Bug
1. **Asking `is_settled()` often between reads makes ten minutes of sound take minutes.** No edges
   have to cancel, and a buffer of one frame is enough.
   - Input: make a buffer of 3,579,545, 48,000 and 1,024. Flip between +8,000 and -8,000 every 54
     clocks, which is about as many edges as bench/session.stet's chip makes. Feed it in scanlines of
     228 clocks: add that line's edges, advance, and ask `is_settled()`. Read after every 262 lines.
     Run 36,000 such frames, which is ten minutes.
   - Right answer: it takes seconds. SPEC.md and rule 6 say so, and the only cost of `is_settled` that
     README.md gives is for edges that cancel. Without the question, the loop takes 0.45 s. If it also
     reads after every line, just before it asks, it takes 1.6 s.
   - What it did: it took 90 to 130 s in three runs, or 10 µs and more for each answer. Asking after
     every edge took 37 s for one minute of sound. Asking once a frame costs little, and so does
     asking with a plain 440 Hz note.

### For the owner to decide
README.md or NOTES.md names each of these gaps, or comes close, so I don't count them as bugs.
1. **README.md's ±25,000 isn't safe for a square channel with a duty cycle,** as on the NES. In a
   buffer of 1,789,773 and 48,000, a wave of ±25,000 that's high for 93 clocks in 744 (2.4 kHz) clips,
   and leaves false tones 51 dB down. One that's high for 36 in 144 (12.4 kHz) leaves them 34 dB down.
   At ±23,000, nothing clipped at duties of 1/8, 1/4 and 1/2, from 500 Hz to 18.6 kHz. Should
   README.md give that figure?
2. **Going back to a saved chip, with the same buffer, leaves an offset that adds up until it drowns
   the sound.** NOTES.md only warns of moving a chip to a new buffer. Strike four voices at 440 Hz,
   with volume 4,095 and a half-life of 200 ms, run 1,000 clocks, and copy the chip. Let it die away,
   put the copy back, and repeat. The level ends at -16,380, then -32,760, then -49,140, and the sound
   clips from the first time. An emulator's save states and rewind would do this, unless they copy the
   buffer too. Should README.md say to save both?
3. **With a slow clock, `advance` refuses what `clocks_until` has just answered.** In a buffer of
   32,768, 48,000 and 1,024, as for a watch crystal, advance by `clocks_until(1024)` and read it all.
   That was refused 75 times in 1,000, where I advanced by `room()` instead. Is a warning enough?
4. **A rest at the end of a tune doesn't count as ringing.** Play a tone for 100 ms, and end it with a
   note of volume 0 and a wait of 900 ms. At 48 kHz, `is_ringing()` turns false after 4,830 samples,
   just as with no wait. So an alarm that rings again whenever the bell stops has no gap between its
   beeps. Should the last note's wait count?
