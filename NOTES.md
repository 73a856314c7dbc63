# Notes

## Rules that must always hold
1. I hear no false tones, however high a note I play on the chip. At sample rates from 44.1 kHz up,
   all of them together are at least 80 dB below a loud note up to 4 kHz, 75 dB below one up to
   20 kHz, and 55 dB below one up to 200 kHz. A higher note is silent. The figures are for a note
   that's held for some seconds. Once a change of rates is 32 samples past, they're those of the new
   rates. This rule is for the chip at its own clock rate, and not while I fast-forward.
2. At a steady clock rate, a wave that stays within ±18,000 never clips.
3. The level never drifts. Once my edges have settled, the samples are exactly their sum, however
   many there have been, and however many changes of rates or capacity.
4. I get the same samples whether I feed time in long stretches or short ones, and however many I
   read at once, so long as I make the same changes of rates on the same clocks.
5. The sound keeps time. A second of clocks makes exactly a second of samples, however long I run.
   However often I change the sample rate, the samples made are exactly the sum of clocks × sample
   rate / clock rate over my stretches, rounded down once. The one exception is that changing the
   clock rate to C rounds the part of a sample that has passed down to a multiple of 1/C.
6. A change of rates or capacity never drops, repeats or moves sound that I've already added, and a
   doorbell's tune goes on with every note and flip on the same clock. A change of capacity keeps the
   rates and the time too. So a buffer that I've grown gives the same samples as one that was that
   large from the start, given the same accepted edges, stretches and changes of rates.
7. A refusal changes nothing, so the sound that's waiting is untouched.
   - An edge is refused exactly when it won't fit.
   - A change to other rates is refused exactly while an edge lies later than now, and I'm told the
     fewest clocks to advance first. A doorbell never refuses one.
   - A capacity is refused exactly when more samples than that are ready, or an edge that I've added
     wouldn't fit in it, and I'm told the least that would do. So growing is never refused.
8. Once a buffer is made, only a change to another capacity allocates, and asking for the one that it
   has changes nothing. A change takes effect now, so a buffer that has shrunk holds no more memory
   than a new one of that capacity.
9. Work follows the edges and the samples, and not the clock. So ten minutes of sound takes seconds,
   even if I ask whether it has settled after each edge, stretch or read, and asking only reads the
   buffer. The work of a change of rates doesn't grow with the capacity, and that of a change of
   capacity is at most in proportion to the two capacities.
10. The sample rate that's chosen for a device's queue is within half a percent of the device's.
11. A doorbell rings for at least as long as all of its tune's waits, unless I ring it again.
12. If a tune comes to an end on a new doorbell, it also comes to an end when I ring it in the middle
    of any other tune.
13. A program that adds the package can be proved and released, whichever of its calls it uses, from
    only what adding copies and with no proof remembered from an earlier run.

## Other rules
- Rates go from 1 Hz to 2^32 Hz, and a buffer holds up to 2^30 samples. Those limits keep its
  time exact in 64 bits.
- A buffer reserves 8 bytes a sample, 512 for the tails of edges, and up to 16 KB for edges that are
  waiting to be added. Half of those 8 are only written for a leap of more than a sample's whole range.
- A clock may be slower than the sample rate. The buffer then has to hold the samples of one clock,
  or it runs out of room to advance until you change its rates or grow it. It also needs that much
  capacity to spare beyond what you ask of `clocks_until`, or `advance` may refuse the answer.
- Whether an edge lies later than now goes by its clock. So when a new clock rate rounds the time
  down, an edge that was at now doesn't hold up the next change.
- Above the chip's clock rate, one clock makes several samples, so a doorbell may have up to 1,199
  left over from the last `render`. They come first, even after a change of its sample rate. Rule 11
  goes by the chip's clocks, so it may stop ringing with silent ones left over.
- A struck voice starts high on the next clock.
- A tune that begins by striking a voice that was holding a tone takes it over with no gap.
- A pitch is rounded to a half period of whole clocks, which is about 0.1% out at 4 kHz and 0.6% at
  20 kHz, at worst. A half-life is rounded down to a step of damping, so at 4 kHz a minute becomes
  58 s, and the longest is 24 minutes.
- A chip isn't tied to a buffer. One with another clock rate shifts its pitch and speed, and moving it
  to a new buffer while it's sounding leaves a steady offset there.
