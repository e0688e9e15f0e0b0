// The mean and the spread of some readings, as a section, a part or a comparison shows them.
import ./units { Measure, Roughness, max_readings }

// Whether the exact mean is within half of a thousandth of this, with a half rounded up.
pub spec fn is_mean(shown: Measure, readings: [Roughness]) -> Bool {
  (2 * shown.units - 1) * readings.size
    <= 2 * readings.sum(reading => reading.units)
    < (2 * shown.units + 1) * readings.size
}

// The mean that's shown for some readings, in thousandths.
pub spec fn shown_mean(readings: [Roughness]) -> Int {
  if readings.size == 0 { return 0 }
  (2 * readings.sum(reading => reading.units) + readings.size) / (2 * readings.size)
}

// To the nearest thousandth, with a half rounded up.
pub fn mean(readings: [Roughness]) -> Measure {
  require 1 <= readings.size <= max_readings
  claim is_mean(result, readings) and result.units == shown_mean(readings)
  claim never panics

  Measure.units(readings.sum(reading => reading.units)).div(readings.size, :half_up)
}

// The population's variance, times the square of the count of readings.
spec fn scaled_variance(readings: [Roughness]) -> Int {
  total = readings.sum(reading => reading.units)
  readings.size * readings.sum(reading => reading.units * reading.units) - total * total
}

// Whether the variance's exact root is within half of a thousandth of this, with a half rounded up.
pub spec fn is_spread(shown: Measure, readings: [Roughness]) -> Bool {
  low = max(2 * shown.units - 1, 0) * readings.size
  high = (2 * shown.units + 1) * readings.size
  shown.units >= 0 and low * low <= 4 * scaled_variance(readings) < high * high
}

// The population's standard deviation, rounded as the mean is. It's worked out in whole numbers,
// so a level section's is exactly zero.
pub fn std_dev(readings: [Roughness]) -> Measure {
  require 1 <= readings.size <= max_readings
  claim is_spread(result, readings)
  claim never panics

  var total: i128 = 0, squares: i128 = 0
  for at, reading in readings {
    // Both sums are exact, and the variance that they give is never negative.
    invariant total == readings[..at].sum(done => done.units)

    // The proof doesn't need this one, but it says what `squares` holds.
    invariant squares == readings[..at].sum(done => done.units * done.units)
    invariant at * squares >= total * total and 0 <= squares <= at * 100_000_000_000_000

    proof variance_stays_positive(at, total, squares, reading.units)
    total += reading.units
    squares += reading.units * reading.units
  }

  // The root of four times the variance is twice the deviation, which shows how to round it.
  count = i128(readings.size)
  doubled = Int(4 * (count * squares - total * total) / (count * count)).isqrt()
  proof root_rounds(4 * scaled_variance(readings), readings.size, doubled)
  Measure.units((doubled + 1) / 2)
}

// So the root above is never taken of a negative number.
proof fn variance_stays_positive(count: Int, total: Int, squares: Int, next: Int) {
  require count >= 0 and squares >= 0 and count * squares >= total * total
  claim (count + 1) * (squares + next * next) >= (total + next) * (total + next)

  prove (count * next - total) * (count * next - total) >= 0
}

// Dropping the fractions of the quotient and of its root doesn't change how the root is rounded.
proof fn root_rounds(scaled: Int, count: Int, root: Int) {
  require scaled >= 0 and count >= 1 and root >= 0
  require root * root <= scaled / (count * count) < (root + 1) * (root + 1)

  spec low = max(2 * ((root + 1) / 2) - 1, 0) * count
  spec high = (2 * ((root + 1) / 2) + 1) * count
  claim low * low <= scaled < high * high

  prove (root * count) * (root * count) <= scaled < ((root + 1) * count) * ((root + 1) * count)
}
