// Compares two surveys of one route. Their sections seldom line up, so both are measured over the
// same stretches of road.
import json { Json }
import ./sections { Section }
import ./units { Measure, Roughness, spacing_m }

// A change above zero means that the road is rougher than it was in the baseline.
pub data Change { start_m: Int, end_m: Int, mean: Measure, baseline_mean: Measure, change: Measure }
pub Change is Json

// The readings that two surveys took of the same road, from start_m on.
pub data SharedRoad { start_m: Int, readings: List<Roughness>, baseline: List<Roughness> }
  where readings.size == baseline.size

// Compares the part of a section that lies on this road. Some of it has to.
pub fn SharedRoad.compare(self, section: Section) -> Change {
  start_m = max(section.start_m, @start_m)
  end_m = min(section.end_m, @start_m + spacing_m * @readings.size)
  (first, last) = ((start_m - @start_m) / spacing_m, (end_m - @start_m) / spacing_m)
  mean = sections.mean(@readings[first..last])
  baseline_mean = sections.mean(@baseline[first..last])
  Change { start_m, end_m, mean, baseline_mean, change: mean - baseline_mean }
}
