// Compares two surveys of one route. Their sections seldom line up, so both are measured over the
// same stretches of road.
import error
import json { Json }
import server/db { Page, Tx }
import ./access { Engineer }
import ./figures { is_mean }
import ./lookups { Paging }
import ./sections { Section, readings_between }
import ./units { Measure, Roughness, max_readings, spacing_m }

// A change above zero means that the road is rougher than it was in the baseline.
pub data Change { start_m: Int, end_m: Int, mean: Measure, baseline_mean: Measure, change: Measure }
pub Change is Json

// Goes by the first survey's sections, and leaves out road that only one of the two covers.
pub fn list_changes(
  engineer: Engineer,
  edit tx: Tx,
  id: Int,
  baseline_id: Int,
  paging: Paging,
) -> Page<Change> {
  sectioned = lookups.find_sectioned(engineer, edit tx, id)
  baseline = lookups.find_survey(engineer, edit tx, baseline_id)
  if baseline.route_id != sectioned.survey.route_id {
    fail error.conflict("The surveys are of different routes.", code: "different_routes")
  }

  if baseline.status == :uploading {
    fail error.conflict("The baseline is still being uploaded.", code: "not_complete")
  }

  overlapping =
    access.sections(engineer).where("end_m > {baseline.start_m} and start_m < {baseline.end_m}")
  page =
    lookups.page_of_sections(edit tx, sectioned, overlapping, :comparison(id, baseline_id), paging)
  if page.items.is_empty() { return Page { items: [], next: none } }

  start_m = max(page.items[0].start_m, baseline.start_m)
  end_m = min(page.items[page.items.size - 1].end_m, baseline.end_m)
  road = SharedRoad {
    start_m,
    readings: lookups.load_readings(engineer, edit tx, id, start_m, end_m),
    baseline: lookups.load_readings(engineer, edit tx, baseline_id, start_m, end_m),
  }

  Page { items: page.items.map(section => road.compare(section)), next: page.next }
}

// The readings that two surveys took of the same road, from start_m on.
pub data SharedRoad { start_m: Int, readings: List<Roughness>, baseline: List<Roughness> }
  where readings.size == baseline.size

// Compares the part of a section that lies on this road. Some of it has to.
pub fn SharedRoad.compare(self, section: Section) -> Change {
  require 1 <= @readings.size <= max_readings and section.start_m < section.end_m
  require section.end_m > @start_m and section.start_m < @start_m + 10 * @readings.size
  require @start_m % 10 == 0 and section.start_m % 10 == 0 and section.end_m % 10 == 0

  // **The road in common.** The row has every metre that's in both, and no other.
  claim every at_m: Int {
    (result.start_m <= at_m < result.end_m)
      == (section.start_m <= at_m < section.end_m
        and @start_m <= at_m < @start_m + 10 * @readings.size)
  }

  // **Like with like.** Both means are of just that road, and the change is from the baseline's.
  claim is_mean(result.mean, readings_between(@readings, @start_m, result.start_m, result.end_m))
  claim is_mean(
    result.baseline_mean,
    readings_between(@baseline, @start_m, result.start_m, result.end_m),
  )
  claim result.baseline_mean + result.change == result.mean

  // **No false alarm.** A road whose readings are as they were shows no change.
  claim if @readings == @baseline { result.change == 0 }

  start_m = max(section.start_m, @start_m)
  end_m = min(section.end_m, @start_m + spacing_m * @readings.size)
  (first, last) = ((start_m - @start_m) / spacing_m, (end_m - @start_m) / spacing_m)
  mean = figures.mean(@readings[first..last])
  baseline_mean = figures.mean(@baseline[first..last])
  Change { start_m, end_m, mean, baseline_mean, change: mean - baseline_mean }
}
