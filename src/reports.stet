// What engineers read: a survey, and its sections as JSON or as a sheet.
import csv
import error
import server/db { Page, Tx }
import server/http
import server/owned
import server/row
import server/sheets
import server/verbs { Verbs }
import ./access { Engineer }
import ./sections { Section }
import ./surveys { Survey }

pub fn add_routes(edit router: http.Router<Text>) {
  router.query("GET /surveys/:id", find_survey)
  router.query("GET /surveys/:id/sections", list_sections)
  router.query("GET /surveys/:id/sections.csv", download_sections)
}

type Paging = owned.Wanted<1_000>

fn find_survey(engineer: Engineer, edit tx: Tx, id: Int) -> Survey {
  error.found(tx.find<Survey>(access.surveys(engineer), id))
}

fn find_sectioned(engineer: Engineer, edit tx: Tx, id: Int) -> Survey {
  survey = find_survey(engineer, edit tx, id)
  if survey.status != :sectioned {
    fail error.conflict("The survey's sections aren't ready.", code: "not_sectioned")
  }

  survey
}

fn list_sections(engineer: Engineer, edit tx: Tx, id: Int, paging: Paging) -> Page<Section> {
  _ = find_sectioned(engineer, edit tx, id)
  tx.page<Section>(access.sections(engineer).where("survey_id = {id}"), "start_m", paging.page())
}

// Each row names its route and date, so that several sheets can be pasted into one plan.
fn download_sections(engineer: Engineer, edit tx: Tx, id: Int) -> http.Response {
  survey = find_sectioned(engineer, edit tx, id)
  route_name = row.required(
    tx.one<Text>("select name from {access.routes(engineer)} where id = {survey.route_id}")
  )
  all_sections = tx.all<Section>(
    "select * from {access.sections(engineer)} where survey_id = {id} order by start_m"
  )

  var sheet = csv.Writer.for_people(',', [:words])
  sheet.write_row(["route", "surveyed_on", "start_m", "end_m", "length_m", "mean", "std_dev"])
  for section in all_sections {
    sheet.write_row([
      route_name,
      "{survey.surveyed_on}",
      "{section.start_m}",
      "{section.end_m}",
      "{section.end_m - section.start_m}",
      "{section.mean}",
      "{section.std_dev}",
    ])
  }

  sheets.download("survey-{id}-sections.csv", sheet)
}
