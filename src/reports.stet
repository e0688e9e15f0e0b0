// What engineers read: a survey, its sections as JSON or as a sheet, and how it differs from
// another.
import csv
import error
import json
import sql
import server/db { Page, Tx }
import server/http
import server/sheets
import server/verbs { Verbs }
import ./access { Engineer }
import ./comparison { Change, SharedRoad }
import ./cursors
import ./lookups { Paging, Sectioned }
import ./parts { Bounds, Part, PartRow, Trim }
import ./sections { Section }
import ./surveys { Survey }

pub fn add_routes(edit router: http.Router<Text>) {
  router.query("GET /surveys/:id", lookups.find_survey)

  // Each of these may go through all of a survey's sections or readings. The widest sheet takes
  // about 0.1 s, or 0.3 s in a development build, and a busy machine can be several times slower.
  router.with(http.Options { cpu: 5s }, group => {
    group.query("GET /surveys/:id/sections", list_sections)
    group.read("GET /surveys/:id/sections.csv", download_sections)
    group.query("GET /surveys/:id/comparison/:baseline_id", compare)
  })
}

fn list_sections(
  engineer: Engineer,
  edit tx: Tx,
  id: Int,
  bounds: Bounds,
  paging: Paging,
) -> http.Response {
  sectioned = lookups.find_sectioned(engineer, edit tx, id)
  survey = sectioned.survey
  part = bounds.part_of(survey)
  page = if part.is_all_of(survey) {
    lookups.page_of_sections(edit tx, sectioned, access.sections(engineer), :sections(id), paging)
  } else {
    listing = cursors.Listing.part(id, part.from_m, part.to_m)
    lookups.page_of_sections(edit tx, sectioned, sections_in(engineer, part), listing, paging)
  }

  if not bounds.asks_for_part() { return http.json(200, json.encode(page)) }
  items = page.items.map(section => part_row(engineer, edit tx, sectioned, part, section))
  http.json(200, json.encode(Page { items, next: page.next }))
}

// Leaves out a section that only touches the part. With a condition for each end, Postgres expects
// so few rows of a new survey that it sorts them all for each page.
fn sections_in(engineer: Engineer, part: Part) -> sql.Rows<access.Sections> {
  access.sections(engineer).where("greatest(start_m, {part.from_m}) < least(end_m, {part.to_m})")
}

// It reads the section's neighbor itself, so a row is the same on any page and in the sheet.
fn part_row(
  engineer: Engineer,
  edit tx: Tx,
  sectioned: Sectioned,
  part: Part,
  section: Section,
) -> PartRow {
  if part.holds(section) { return PartRow.of(section, inside: section) }

  survey = sectioned.survey

  // It runs past an end of the part, so at most one of its neighbors is in there.
  neighbor = tx.one<Section>("""
    select * from {sections_in(engineer, part)}
    where survey_id = {survey.id} and (start_m = {section.end_m} or end_m = {section.start_m})
    """)
  own = trim(engineer, edit tx, survey.id, part, section)
  next = neighbor.map(other => trim(engineer, edit tx, survey.id, part, other))
  PartRow.of(own.row(next, survey, sectioned.settings), inside: own.left)
}

fn trim(engineer: Engineer, edit tx: Tx, id: Int, part: Part, section: Section) -> Trim {
  if part.holds(section) { return Trim { whole: section, left: section } }

  Part { from_m, to_m } = part.overlap(section)
  Trim.of(section, from_m, lookups.load_readings(engineer, edit tx, id, from_m, to_m))
}

// A long sheet takes a while to write, so that's done off the core, with no connection held.
fn download_sections(
  engineer: Engineer,
  request: http.Request,
  id: Int,
  bounds: Bounds,
) -> http.Response {
  (sectioned, rows) = db.snapshot(tx => {
    found = lookups.find_sectioned(engineer, edit tx, id)
    part = bounds.part_of(found.survey)
    saved = lookups.all_sections(edit tx, found, sections_in(engineer, part))
    shown = saved.map(section => part_row(engineer, edit tx, found, part, section))
    (found, shown)
  })

  sheet = request.compute(() => sheet_of(sectioned.survey, rows, bounds.asks_for_part()))
  sheets.download("{sectioned.route_name} {sectioned.survey.surveyed_on} sections.csv", sheet)
}

// Each row has its route and date, so that several sheets can be pasted into one plan.
fn sheet_of(survey: Survey, rows: [PartRow], is_part: Bool) -> csv.Writer {
  var sheet = csv.Writer.for_people(',')
  var columns: List<Text> = [
    "route_id", "surveyed_on", "start_m", "end_m", "length_m", "mean", "std_dev",
  ]
  if is_part { columns += ["inside_m", "inside_mean", "inside_std_dev"] }
  sheet.write_row(columns)

  for shown in rows {
    section = shown.section.value
    var cells: List<Text> = [
      "{survey.route_id}",
      "{survey.surveyed_on}",
      "{section.start_m}",
      "{section.end_m}",
      "{section.end_m - section.start_m}",
      "{section.mean}",
      "{section.std_dev}",
    ]
    if is_part {
      cells += ["{shown.inside_m}", "{shown.inside_mean}", "{shown.inside_std_dev}"]
    }

    sheet.write_row(cells)
  }

  sheet
}

// Goes by the first survey's sections, and leaves out road that only one of the two covers.
fn compare(
  engineer: Engineer,
  edit tx: Tx,
  id: Int,
  baseline_id: Int,
  paging: Paging,
) -> Page<Change> {
  sectioned = lookups.find_sectioned(engineer, edit tx, id)
  survey = sectioned.survey
  baseline = lookups.find_survey(engineer, edit tx, baseline_id)
  if baseline.route_id != survey.route_id {
    fail error.conflict("The surveys are of different routes.", code: "different_routes")
  }

  if baseline.status == :uploading {
    fail error.conflict("The baseline is still being uploaded.", code: "not_complete")
  }

  overlapping =
    access.sections(engineer).where("end_m > {baseline.start_m} and start_m < {baseline.end_m}")
  page =
    lookups.page_of_sections(edit tx, sectioned, overlapping, :comparison(id, baseline_id), paging)
  if page.items.is_empty() { return Page { items: [], next: none } }

  start_m = max(page.items[0].start_m, baseline.start_m)
  end_m = min(page.items[page.items.size - 1].end_m, baseline.end_m)
  road = SharedRoad {
    start_m,
    readings: lookups.load_readings(engineer, edit tx, id, start_m, end_m),
    baseline: lookups.load_readings(engineer, edit tx, baseline_id, start_m, end_m),
  }

  Page { items: page.items.map(section => road.compare(section)), next: page.next }
}
