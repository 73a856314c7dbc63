# Reviews

## 2027-01-06, of fcb588f
I found one bug, which is slow work on a rare input. I found no wrong sample, lost sound or panic.

### What I tried
I used optimized builds of a separate program that had the package by `stet add`.
- README.md's four examples, the demo's three WAV files and bench/main.stet. All are as described.
- 4.9 million calls on 6,000 buffers, against a model in Python with its own table and exact
  integers. They had rates from 1 to 2^32, capacities from 1 to about 3,000, piles of the largest
  edges on one clock, cancelled edges, times on and just past each limit, and changes of rates and
  capacity in between. Every sample, refusal and query agreed.
- 2,000 doorbells against a model too, rung again and given new rates in the middle of tunes, with
  extreme tones and waits. Every sample and `is_ringing` agreed.
- A full buffer of 2^30 with a clock of 2^32, given new rates, shrunk by one, read out and shrunk to
  1. It took 6 s, and its last edge sounded out in full.
- False tones for every half period from 9 to 699 at 44.1 and 48 kHz, and for a few notes at nudged
  rates and with clocks from 31 kHz to 2^32. All met rule 1.
- Four voices struck in step with the filter's ripple, to make them clip. They peaked at 26,078.
- `Tone.of` and `choose_sample_rate` at their extremes, with NaN and infinity as pitches.

### Bug
1. **Two edges that cancel after a silence can make reading a large buffer take minutes.**
   - Input: make a buffer of 3,579,545, 48,000 and 28,800,000, which is ten minutes. For its first 540
     seconds, add +9,000 and -9,000 in turn, every 4,068 clocks. Add +100 and -100, both at clock
     2,147,727,000, which is 600 seconds. Until `is_settled()`, advance by `clocks_until(800)` and read
     800 samples, as test/one_large_buffer.stet does.
   - Right answer: it takes seconds at most. SPEC.md and rule 6 say that work follows the edges and
     samples. With the +100 one clock earlier, the loop takes 0.023 s.
   - What it did: it took 320 s. It stopped at the right place.
   - The chip can cause it too. Strike two voices with half period 4,068, volume 4,095 and no fade,
     4,068 clocks apart, and run a minute into one buffer. Reading all of that in blocks of 800, and
     asking `is_settled()` before each, took 23 s. Half a minute took 4.5 s. With the voices 4,067
     clocks apart, a minute took 0.002 s.
   - README.md says that `is_settled` looks back past edges that cancel, but not that a single pair can
     cost minutes. A `Doorbell`, or a buffer of a few frames, is too small to suffer.

### For the owner to decide
README.md or NOTES.md names each of these gaps, so I don't count them as bugs.
1. **A wave that fits in 16 bits can still clip, and then has loud false tones.** In a buffer of
   3,579,545 and 48,000, a square wave of ±32,767 leaves them 34 dB down at 1 kHz, and 22 dB down at
   10 kHz. At ±26,000, 10 kHz leaves them 52 dB down. At ±25,000, all four pitches that I tried met
   the limits. The doorbell's chip is never that loud. Is a warning in README.md enough?
2. **Fast-forwarding takes the chip past rule 1.** Strike four voices with half period 9 and volume
   4,095, and multiply the buffer's clock rate as README.md says. False tones are 53 dB down at twice
   the speed and 44,958 Hz, 47 dB at four times and 44,861 Hz, and 41 dB at eight times and 44,667 Hz.
   That last is as loud as the whistle that you had muted. At exactly 44.1 and 48 kHz, they're over
   61 dB down at all three speeds. Should rule 1 hold while fast-forwarding?
3. **Ringing twice can still leave a long drone, if the tone fades slowly.** A tune plays 440 Hz at
   volume 3,000 on voice 3, and ends it after 500 ms with volume 0. Ring the trill 100 ms in. With a
   half-life of 5 s, the bell rings for 57 s. With one of a minute it rings for 11.5 minutes, and with
   the slowest fade for 40 hours. You asked for fading voices to go on. Does that go for these too?
4. **The process may keep the memory after a shrink.** Grow a buffer by 48,000 samples for each of 200
   seconds recorded, read it out and shrink it to 1,024. In a program that stayed busy, 34 MB was
   still resident 40 s later. In one that had made other recordings first, 272 MB was resident just
   after the shrink, and 1.4 MB after a sleep of 20 s. Is that "my memory back"?
5. **With a slow clock, a shrink can leave a buffer with no room.** A buffer of 1,000, 48,000 and 100
   accepts a capacity of 10. It then has nothing to read, and refuses to advance by one clock. Growing
   it to 48 frees it. You accepted this of a new buffer. Should a shrink be allowed to do it?
