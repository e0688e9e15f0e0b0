// What engineers read: a survey, its sections as JSON or as a sheet, and how it differs from
// another.
import csv
import error
import json
import server/db { Page, Tx }
import server/http
import server/sheets
import server/verbs { Verbs }
import ./access { Engineer }
import ./comparison { Change, SharedRoad }
import ./cursors
import ./lookups { Paging, Sectioned }
import ./part_rows
import ./parts { Bounds }
import ./sheet
import ./sections { Section }

pub fn add_routes(edit router: http.Router<Text>) {
  router.query("GET /surveys/:id", lookups.find_survey)

  // Each of these may go through all of a survey's sections or readings. The widest sheet takes
  // about 0.1 s, or 0.3 s in a development build, and a busy machine can be several times slower.
  router.with(http.Options { cpu: 5s }, group => {
    group.query("GET /surveys/:id/sections", list_sections)
    group.read("GET /surveys/:id/sections.csv", download_sections)
    group.query("GET /surveys/:id/comparison/:baseline_id", compare)
  })
}

fn list_sections(
  engineer: Engineer,
  edit tx: Tx,
  id: Int,
  bounds: Bounds,
  paging: Paging,
) -> http.Response {
  sectioned = lookups.find_sectioned(engineer, edit tx, id)
  body = if bounds.asks_for_part() {
    json.encode(part_rows.page(engineer, edit tx, sectioned, bounds, paging))
  } else {
    json.encode(lookups.page_of_whole(engineer, edit tx, sectioned, paging))
  }

  http.json(200, body)
}

// A long sheet takes a while to write, so that's done off the core, with no connection held.
fn download_sections(
  engineer: Engineer,
  request: http.Request,
  id: Int,
  bounds: Bounds,
) -> http.Response {
  (sectioned, rows) = db.snapshot(tx => {
    found = lookups.find_sectioned(engineer, edit tx, id)
    shown: sheet.Rows = if bounds.asks_for_part() {
      :part(part_rows.all(engineer, edit tx, found, bounds))
    } else {
      :whole(lookups.all_sections(edit tx, found, access.sections(engineer)))
    }

    (found, shown)
  })

  written = request.compute(() => sheet.lay_out(sectioned.survey, rows))
  sheets.download("{sectioned.route_name} {sectioned.survey.surveyed_on} sections.csv", written)
}

// Goes by the first survey's sections, and leaves out road that only one of the two covers.
fn compare(
  engineer: Engineer,
  edit tx: Tx,
  id: Int,
  baseline_id: Int,
  paging: Paging,
) -> Page<Change> {
  sectioned = lookups.find_sectioned(engineer, edit tx, id)
  survey = sectioned.survey
  baseline = lookups.find_survey(engineer, edit tx, baseline_id)
  if baseline.route_id != survey.route_id {
    fail error.conflict("The surveys are of different routes.", code: "different_routes")
  }

  if baseline.status == :uploading {
    fail error.conflict("The baseline is still being uploaded.", code: "not_complete")
  }

  overlapping =
    access.sections(engineer).where("end_m > {baseline.start_m} and start_m < {baseline.end_m}")
  page =
    lookups.page_of_sections(edit tx, sectioned, overlapping, :comparison(id, baseline_id), paging)
  if page.items.is_empty() { return Page { items: [], next: none } }

  start_m = max(page.items[0].start_m, baseline.start_m)
  end_m = min(page.items[page.items.size - 1].end_m, baseline.end_m)
  road = SharedRoad {
    start_m,
    readings: lookups.load_readings(engineer, edit tx, id, start_m, end_m),
    baseline: lookups.load_readings(engineer, edit tx, baseline_id, start_m, end_m),
  }

  Page { items: page.items.map(section => road.compare(section)), next: page.next }
}
