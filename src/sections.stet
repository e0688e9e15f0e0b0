// Turns a survey's readings into sections, each with its mean and spread.
import json { Json }
import sql { Row }
import ./cumulative { is_turn }
import ./cuts { is_near }
import ./units { Measure, MinLength, Position, Roughness, max_readings, spacing_m }

// A section runs from start_m up to end_m, where the next begins.
pub data Section { start_m: Int, end_m: Int, mean: Measure, std_dev: Measure }
pub Section is Json
pub Section is Row

// It uses no clock, randomness or saved state, so the same readings give the same sections.
pub fn split(readings: [Roughness], start_m: Position, min_m: MinLength) -> List<Section>
    uses nothing {
  require 1 <= readings.size <= max_readings

  // **Exact cover.** The sections run from end to end of the survey, with no gap or overlap.
  claim result.size >= 1 and result[0].start_m == start_m
  claim result[result.size - 1].end_m == start_m + 10 * readings.size
  claim every at in 1..result.size { result[at].start_m == result[at - 1].end_m }
  claim every section in result { section.start_m < section.end_m }

  // **Long enough.** No section is shorter than the minimum, unless the whole survey is.
  claim if 10 * readings.size >= min_m {
    every section in result { section.end_m - section.start_m >= min_m }
  }

  claim if 10 * readings.size < min_m { result.size == 1 }

  // **Only at turns.** The road is cut only where the running sum changes direction.
  claim every at in 1..result.size { is_turn(readings, (result[at].start_m - start_m) / 10) }

  // **At every turn that fits.** A turn is passed over only if cutting there too would leave a
  // section that's too short.
  claim every place in 0..readings.size {
    if is_turn(readings, place) {
      is_near(10 * readings.size, 10 * place, min_m)
        or any at in 0..result.size { is_near(result[at].start_m - start_m, 10 * place, min_m) }
    }
  }

  places = cuts.boundaries(readings, min_m.ceil_div(spacing_m))
  List.filled_by(places.size - 1, at => {
    part = readings[places[at]..places[at + 1]]
    Section {
      start_m: start_m + spacing_m * places[at],
      end_m: start_m + spacing_m * places[at + 1],
      mean: mean(part),
      std_dev: std_dev(part),
    }
  })
}

// To the nearest thousandth, with a half rounded up.
pub fn mean(readings: [Roughness]) -> Measure {
  require 1 <= readings.size <= max_readings

  Measure.units(readings.sum(reading => reading.units)).div(readings.size, :half_up)
}

// The population's standard deviation, rounded as the mean is. It's worked out in whole numbers,
// so a level section's is exactly zero.
fn std_dev(readings: [Roughness]) -> Measure {
  require 1 <= readings.size <= max_readings

  var total: i128 = 0, squares: i128 = 0
  for reading in readings {
    total += reading.units
    squares += reading.units * reading.units
  }

  // The root of four times the variance is twice the deviation, which shows how to round it.
  count = i128(readings.size)
  doubled = Int(4 * (count * squares - total * total) / (count * count)).isqrt()
  Measure.units((doubled + 1) / 2)
}
