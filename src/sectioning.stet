// The background job that sections a survey.
import cores
import error
import sql { Row }
import server/db { Tx }
import server/jobs
import server/jobs_sql
import server/row
import ./access
import ./route_settings { Settings }
import ./sections { Section }
import ./surveys { Survey }
import ./units { Revision, Roughness, spacing_m }

// A job holds a survey's id. Its owner is the route, so one route's backlog holds up no other.
data Queue {}

Queue is jobs_sql.Queue<Text> {
  name = "sectioning"
  Value = Int
}

// The job is saved with the status, so a survey has one job for just as long as it's waiting.
pub fn request(edit tx: Tx, survey: Survey) -> Survey {
  require survey.status != :sectioning

  waiting = Survey { ..survey, status: :sectioning }
  tx.save(access.surveys_for_job(), survey, waiting)
  add_job(edit tx, survey)
  waiting
}

fn add_job(edit tx: Tx, survey: Survey) { Queue {}.add(edit tx, "{survey.route_id}", survey.id) }

pub fn run() {
  // A large survey takes much memory and a connection, so only a few are worked on at once.
  options = jobs.Options { give_up: :not_ever, max_concurrent: 2 }
  Queue {}.run(:exact, (_: Text, job: jobs.Job<Int>) => work_out(job.value), save, options)
}

data SettingsAtRevision is Row { revision: Revision, settings: Settings }
data Outcome { revision: Revision, sections: List<Section> }

fn work_out(survey_id: Int) -> Outcome {
  (survey, current, readings) = db.snapshot(tx => {
    found = row.required(tx.find<Survey>(access.surveys_for_job(), survey_id))
    values = tx.all<Roughness>("""
      select roughness from {access.readings_for_job()} where survey_id = {survey_id} order by at_m
      """)
    (found, current_settings(edit tx, found), values)
  })

  if survey.start_m + spacing_m * readings.size != survey.end_m {
    panic("a survey has a reading for every ten metres")
  }

  // Joining a large survey's sections takes long enough to hold up the requests on this core.
  found = cores.compute(() => sections.split(readings, survey.start_m, current.settings))
  Outcome {
    revision: current.revision,
    sections: found else fail error.new(503, "The sectioning was stopped."),
  }
}

fn save(_: Text, edit tx: Tx, survey_id: Int, outcome: Outcome) {
  // A change of the settings locks the route too. So it's either seen below, or comes afterward and
  // finds the survey sectioned.
  route_id = row.required(tx.find<Survey>(access.surveys_for_job(), survey_id)).route_id
  access.lock_route_for_job(edit tx, route_id)
  survey = row.required(tx.find_for_update<Survey>(access.surveys_for_job(), survey_id))

  // An earlier build may have left a survey more than one job.
  if survey.status == :sectioned { return }

  // If the settings have changed meanwhile, another job takes this one's place.
  if current_settings(edit tx, survey).revision != outcome.revision {
    return add_job(edit tx, survey)
  }

  tx.execute("delete from {access.sections_for_job()} where survey_id = {survey_id}")
  _ = tx.insert_all(access.sections_for_job().under_parent(survey_id), outcome.sections)
  tx.must_change("""
    update {access.surveys_for_job()} set status = 'sectioned', route_revision = {outcome.revision}
    where id = {survey_id}
    """)
}

fn current_settings(edit tx: Tx, survey: Survey) -> SettingsAtRevision {
  row.required(
    tx.one<SettingsAtRevision>(
      "select * from {access.routes_for_job()} where id = {survey.route_id}"
    )
  )
}
