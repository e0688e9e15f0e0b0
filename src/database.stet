// The order of the migrations. Each table's present columns, and the rules that the database keeps
// for it, are in its file in schema/.
import server/api_keys_sql
import server/db
import server/idempotency_sql
import server/jobs_sql
import server/members_sql
import server/session_sql
import ./schema/member
import ./schema/reading
import ./schema/route
import ./schema/section
import ./schema/survey
import ./schema/truck

pub type Migrations {}

// At startup the server runs any of these that it hasn't run before. To change a table, write a
// step in its file and list that at the end here. Never edit, rename or reorder one that has run.
pub Migrations is db.Schema {
  steps = [
    // Another app has another id, so neither starts on the other's database.
    db.app_id("76e8b3b8a1a0772b"),
    idempotency_sql.create_table,
    members_sql.create_table,
    session_sql.create_table,
    route.create_route,
    api_keys_sql.create_table,
    truck.create_truck,
    survey.create_survey,
    reading.reading_is_final,
    jobs_sql.create_calls_table,
    section.create_section,
    section.sections_cover_survey,
    section.sections_are_long_enough,
    section.new_minimum_hides_sections,
    reading.reading_is_kept,
    survey.survey_is_kept,
    survey.survey_begins_empty,
    survey.survey_only_moves_on,
    reading.readings_fill_completed_survey,
    reading.readings_need_uploading_survey,
    section.section_is_final,
    section.sections_need_sectioning_survey,
    member.create_admin_role,
    member.create_addition,
    member.later_admin_stays,
    route.add_route_revision,
    route.add_route_breaks,
    route.breaks_are_apart,
    route.add_route_min_difference,
    survey.add_survey_route_revision,
    section.sections_follow_settings,
    section.new_settings_hide_sections,
    section.sections_fit_settings,
    truck.restore_ends_keys,
    survey.survey_is_dated_by_tomorrow,
  ]
}
