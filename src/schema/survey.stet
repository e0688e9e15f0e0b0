// The table `survey`, whose columns are now:
//   id              bigserial, the key
//   route_id        bigint, its route
//   truck_id        bigint, its truck
//   surveyed_on     date
//   start_m         bigint
//   end_m           bigint, from start_m
//   status          text: uploading, sectioning or sectioned
//   route_revision  bigint
//
// What it takes to be completed is in reading.stet, and to be marked as sectioned in section.stet.
import server/db
import server/db_rules

// ## Columns

// This makes the table `reading` too.
pub const create_survey = db.step(
  "create_survey",
  """
    create table survey (
      id bigserial primary key,
      route_id bigint not null references route,
      truck_id bigint not null references truck,
      surveyed_on date not null,
      start_m bigint not null,
      end_m bigint not null check (end_m >= start_m),
      status text not null);
    create index survey_by_route on survey (route_id, surveyed_on, id);
    create table reading (
      survey_id bigint not null references survey,
      at_m bigint not null,
      roughness numeric(8, 3) not null check (roughness between 0 and 10000),
      primary key (survey_id, at_m))
    """,
)

// The revision of its route that a survey's sections were worked out under. An older build's
// job doesn't set it, so one that's still running leaves the work to a newer one.
pub const add_survey_route_revision = db.step(
  "add_survey_route_revision",
  "alter table survey add column route_revision bigint not null default 0",
)

// ## Rules

pub const survey_begins_empty = db_rules.on_insert(
  "survey_begins_empty",
  "survey",
  "new.status = 'uploading' and new.end_m = new.start_m",
).ignorable()

// It's only for new surveys. Those from before this step keep their dates, and can go on.
pub const survey_is_dated_by_tomorrow = db_rules.on_insert(
  "survey_is_dated_by_tomorrow",
  "survey",
  "new.surveyed_on <= (now() at time zone 'UTC')::date + 1",
).ignorable()

// It grows only while it's uploading, and afterward goes between sectioning and sectioned.
pub const survey_only_moves_on = db_rules.on_update(
  "survey_only_moves_on",
  "survey",
  """
    (new.id, new.route_id, new.truck_id, new.surveyed_on, new.start_m)
      = (old.id, old.route_id, old.truck_id, old.surveyed_on, old.start_m)
    and case old.status
      when 'uploading' then new.status in ('uploading', 'sectioning') and new.end_m >= old.end_m
      when 'sectioning' then new.status in ('sectioning', 'sectioned') and new.end_m = old.end_m
      else new.status = 'sectioning' and new.end_m = old.end_m
    end
    """,
).ignorable()

pub const survey_is_kept = db_rules.on_delete("survey_is_kept", "survey", "false").ignorable()
