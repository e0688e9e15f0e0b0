// What engineers read: a survey and its sections.
import error
import server/db { Page, Tx }
import server/http
import server/owned
import server/verbs { Verbs }
import ./access { Engineer }
import ./sections { Section }
import ./surveys { Survey }

pub fn add_routes(edit router: http.Router<Text>) {
  router.query("GET /surveys/:id", find_survey)
  router.query("GET /surveys/:id/sections", list_sections)
}

type Paging = owned.Wanted<1_000>

fn find_survey(engineer: Engineer, edit tx: Tx, id: Int) -> Survey {
  error.found(tx.find<Survey>(access.surveys(engineer), id))
}

fn find_sectioned(engineer: Engineer, edit tx: Tx, id: Int) -> Survey {
  survey = find_survey(engineer, edit tx, id)
  if survey.status != :sectioned {
    fail error.conflict("The survey's sections aren't ready.", code: "not_sectioned")
  }

  survey
}

fn list_sections(engineer: Engineer, edit tx: Tx, id: Int, paging: Paging) -> Page<Section> {
  _ = find_sectioned(engineer, edit tx, id)
  tx.page<Section>(access.sections(engineer).where("survey_id = {id}"), "start_m", paging.page())
}
