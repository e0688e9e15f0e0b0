// What the reports read from the database.
import error
import sql { Row }
import server/db { Page, Tx }
import server/owned
import ./access { Engineer }
import ./cursors { Listing }
import ./route_settings { Settings }
import ./sections { Section }
import ./surveys { Survey }
import ./units { Revision, Roughness }

pub fn find_survey(engineer: Engineer, edit tx: Tx, id: Int) -> Survey {
  error.found(tx.find<Survey>(access.surveys(engineer), id))
}

// A survey whose sections are on show, with all that a report needs of its route.
pub data Sectioned is Row {
  survey: Survey,
  route_name: Text,
  revision: Revision,
  settings: Settings,
}

pub fn find_sectioned(engineer: Engineer, edit tx: Tx, id: Int) -> Sectioned {
  found = error.found(tx.one<Sectioned>("""
    select survey.*, route.name as route_name, revision, min_section_m, min_difference, breaks_m
    from {access.surveys(engineer)} join {access.routes(engineer)} on route.id = survey.route_id
    where survey.id = {id}
    """))
  if found.survey.status != :sectioned {
    fail error.conflict("The survey's sections aren't ready.", code: "not_sectioned")
  }

  found
}

pub type Paging = owned.Wanted<1_000>

// Returns a page of the list that has all of the survey's sections.
pub fn page_of_whole(
  engineer: Engineer,
  edit tx: Tx,
  sectioned: Sectioned,
  paging: Paging,
) -> Page<Section> {
  listing = Listing.sections(sectioned.survey.id)
  page_of_sections(edit tx, sectioned, access.sections(engineer), listing, paging)
}

// Returns a page of those of the rows that are the survey's, in road order.
pub fn page_of_sections(
  edit tx: Tx,
  sectioned: Sectioned,
  rows: sql.Rows<access.Sections>,
  listing: Listing,
  paging: Paging,
) -> Page<Section> {
  own = rows.where("survey_id = {sectioned.survey.id}")
  cursors.page(
    listing,
    sectioned.revision,
    paging,
    wanted => tx.page<Section>(own, "start_m", wanted),
  )
}

// The same, all at once.
pub fn all_sections(
  edit tx: Tx,
  sectioned: Sectioned,
  rows: sql.Rows<access.Sections>,
) -> List<Section> {
  tx.all<Section>("select * from {rows} where survey_id = {sectioned.survey.id} order by start_m")
}

pub fn load_readings(
  engineer: Engineer,
  edit tx: Tx,
  survey_id: Int,
  from_m: Int,
  to_m: Int,
) -> List<Roughness> {
  tx.all<Roughness>("""
    select roughness from {access.readings(engineer)}
    where survey_id = {survey_id} and at_m >= {from_m} and at_m < {to_m} order by at_m
    """)
}
