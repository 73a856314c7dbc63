# Notes

## Open questions
- SPEC.md gives no number for aliasing that's "too low to notice". It's taken to mean that no false
  tone comes within 80 dB of the note that's playing.

## Rules that must always hold
1. I hear no false tones, however high the note is.
2. The level never drifts. Once my edges have settled, the samples are exactly their sum, however
   many there have been.
3. I get the same samples whether I feed time in long stretches or short ones, and however many I
   read at once.
4. An edge that won't fit is refused, and the sound that's waiting is untouched. An edge that fits
   is never refused.
5. The sound keeps time. A second of clocks makes exactly a second of samples, however long I run.
6. Work follows the edges and the samples, and not the clock, so ten minutes of ringing renders in
   seconds.
