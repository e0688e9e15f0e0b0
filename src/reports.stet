// What engineers read: a survey, its sections as JSON or as a sheet, and how it differs from
// another.
import json
import server/db { Tx }
import server/http
import server/sheets
import server/verbs { Verbs }
import ./access { Engineer }
import ./comparison
import ./lookups { Paging }
import ./part_rows
import ./parts { Bounds }
import ./sheet

pub fn add_routes(edit router: http.Router<Text>) {
  router.query("GET /surveys/:id", lookups.find_survey)

  // Each of these may go through all of a survey's sections or readings. The widest sheet takes
  // about 0.1 s, or 0.3 s in a development build, and a busy machine can be several times slower.
  router.with(http.Options { cpu: 5s }, group => {
    group.query("GET /surveys/:id/sections", list_sections)
    group.read("GET /surveys/:id/sections.csv", download_sections)
    group.query("GET /surveys/:id/comparison/:baseline_id", comparison.list_changes)
  })
}

fn list_sections(
  engineer: Engineer,
  edit tx: Tx,
  id: Int,
  bounds: Bounds,
  paging: Paging,
) -> http.Response {
  sectioned = lookups.find_sectioned(engineer, edit tx, id)
  body = if bounds.asks_for_part() {
    json.encode(part_rows.page(engineer, edit tx, sectioned, bounds, paging))
  } else {
    json.encode(lookups.page_of_whole(engineer, edit tx, sectioned, paging))
  }

  http.json(200, body)
}

// A long sheet takes a while to write, so that's done off the core, with no connection held.
fn download_sections(
  engineer: Engineer,
  request: http.Request,
  id: Int,
  bounds: Bounds,
) -> http.Response {
  (sectioned, rows) = db.snapshot(tx => {
    found = lookups.find_sectioned(engineer, edit tx, id)
    shown: sheet.Rows = if bounds.asks_for_part() {
      :part(part_rows.all(engineer, edit tx, found, bounds))
    } else {
      :whole(lookups.all_sections(edit tx, found, access.sections(engineer)))
    }

    (found, shown)
  })

  written = request.compute(() => sheet.lay_out(sectioned.survey, rows))
  sheets.download("{sectioned.route_name} {sectioned.survey.surveyed_on} sections.csv", written)
}
