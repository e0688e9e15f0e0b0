// Compares two surveys of one route. Their sections seldom line up, so both are measured over the
// same stretches of road.
import json { Json }
import ./sections { Section, is_mean, readings_between }
import ./units { Measure, Roughness, max_readings, spacing_m }

// A change above zero means that the road is rougher than it was in the baseline.
pub data Change { start_m: Int, end_m: Int, mean: Measure, baseline_mean: Measure, change: Measure }
pub Change is Json

// The readings that two surveys took of the same road, from start_m on.
pub data SharedRoad { start_m: Int, readings: List<Roughness>, baseline: List<Roughness> }
  where readings.size == baseline.size

// Compares the part of a section that lies on this road. Some of it has to.
pub fn SharedRoad.compare(self, section: Section) -> Change {
  require 1 <= @readings.size <= max_readings and section.start_m < section.end_m
  require section.end_m > @start_m and section.start_m < @start_m + 10 * @readings.size
  require @start_m % 10 == 0 and section.start_m % 10 == 0 and section.end_m % 10 == 0

  // **The road in common.** The row has every metre that's in both, and no other.
  claim every at_m: Int {
    (result.start_m <= at_m < result.end_m)
      == (section.start_m <= at_m < section.end_m
        and @start_m <= at_m < @start_m + 10 * @readings.size)
  }

  // **Like with like.** Both means are of just that road, and the change is from the baseline's.
  claim is_mean(result.mean, readings_between(@readings, @start_m, result.start_m, result.end_m))
  claim is_mean(
    result.baseline_mean,
    readings_between(@baseline, @start_m, result.start_m, result.end_m),
  )
  claim result.baseline_mean + result.change == result.mean

  // **No false alarm.** A road whose readings are as they were shows no change.
  claim if @readings == @baseline { result.change == 0 }

  start_m = max(section.start_m, @start_m)
  end_m = min(section.end_m, @start_m + spacing_m * @readings.size)
  (first, last) = ((start_m - @start_m) / spacing_m, (end_m - @start_m) / spacing_m)
  mean = sections.mean(@readings[first..last])
  baseline_mean = sections.mean(@baseline[first..last])
  Change { start_m, end_m, mean, baseline_mean, change: mean - baseline_mean }
}
