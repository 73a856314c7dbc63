// Keeps an audio device's queue filled, by nudging the sample rate. This has nothing to do with a
// Doorbell, and is only a part of that module so that users can import it with everything else.

part of doorbell

// How many samples a device has yet to play.
pub type Queued = Int where it >= 0

// The sample rate for the next frame, which steers a device's queue toward the number of samples
// that's wanted there.
//
// The wanted queue isn't a buffer's, but it needs a Capacity's limits. It's a divisor, so it can't
// be 0, and it's multiplied by a Rate, which stays within an Int for up to 2^30 samples.
pub fn choose_sample_rate(device_rate: Rate, queued: Queued, wanted: Capacity) -> Rate {
  claim result
    == if queued <= wanted {
      min(device_rate + (device_rate * (wanted - queued)).floor_div(200 * wanted), 1 << 32)
    } else if queued <= 2 * wanted {
      device_rate - (device_rate * (queued - wanted)).floor_div(200 * wanted)
    } else {
      device_rate - device_rate / 200
    }

  // The pitch never moves by more than half a percent, or the way that makes the queue worse.
  claim 200 * (result - device_rate).abs() <= device_rate
  claim if queued <= wanted { result >= device_rate }
  claim if queued >= wanted { result <= device_rate }

  shortfall = wanted - min(queued, 2 * wanted)
  proof nudge_rounds_to_zero(device_rate, wanted, shortfall)
  min(device_rate + device_rate * shortfall / (200 * wanted), 1 << 32)
}

// One division that rounds toward zero gives each of the three cases of `choose_sample_rate`.
proof fn nudge_rounds_to_zero(rate: Int, wanted: Int, shortfall: Int) {
  spec nudge = rate * shortfall / (200 * wanted)

  require rate >= 0, wanted >= 1

  claim if shortfall >= 0 { nudge == (rate * shortfall).floor_div(200 * wanted) }
  claim if shortfall <= 0 { nudge == -(rate * -shortfall).floor_div(200 * wanted) }
  claim if shortfall == -wanted { nudge == -(rate / 200) }

  // In the last case, `wanted` cancels.
  division_is_unique(rate * wanted, 200 * wanted, rate / 200, rate % 200 * wanted)
}
