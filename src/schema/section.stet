// The table `section`, whose columns are as it was created, and every check on sections, whichever
// table's write sets it off. The proofs end at what `sections.split` returns, and these check
// what's saved.
import server/db
import server/db_rules

// ## Columns

pub const create_section = db.step(
  "create_section",
  """
    create table section (
      survey_id bigint not null references survey,
      start_m bigint not null,
      end_m bigint not null check (end_m > start_m),
      mean numeric(8, 3) not null,
      std_dev numeric(8, 3) not null,
      primary key (survey_id, start_m))
    """,
)

// ## Checked as a survey is marked as sectioned

pub const sections_cover_survey = db_rules.on_update(
  "sections_cover_survey",
  "survey",
  """
    new.status <> 'sectioned' or (
      new.end_m = (select max(end_m) from section where survey_id = new.id)
      and not exists (
        select 1 from (
          select start_m, lag(end_m, 1, new.start_m) over (order by start_m) as reached_m
          from section where survey_id = new.id) as joint
        where joint.start_m <> joint.reached_m))
    """,
)

pub const sections_are_long_enough = db_rules.on_update(
  "sections_are_long_enough",
  "survey",
  """
    new.status <> 'sectioned'
      or (select min(end_m - start_m) from section where survey_id = new.id)
        >= least(new.end_m - new.start_m, (select min_section_m from route where id = new.route_id))
    """,
)

// No section runs across a break that counts, and no two neighbors are too alike.
//
// This is a trigger because each step from db_rules that reads the sections costs something for
// each one that's saved or deleted. Two more doubled the time to replace the largest survey's.
pub const sections_fit_settings = db.step(
  "sections_fit_settings",
  """
    create function require_fitting_sections() returns trigger language plpgsql as $$
    declare
      settings route := (select route from route where id = new.route_id);
    begin
      if exists (
          select at_m from unnest(settings.breaks_m) as at_m
          where least(at_m - new.start_m, new.end_m - at_m) >= settings.min_section_m
          except select start_m from section where survey_id = new.id)
        or exists (
          select 1 from (
            select start_m, abs(mean - lag(mean) over (order by start_m)) as step
            from section where survey_id = new.id) as joint
          where step < settings.min_difference and start_m <> all(settings.breaks_m)) then
        raise exception 'broke the rule %', tg_name;
      end if;
      return null;
    end $$;
    create trigger sections_fit_settings after update on survey for each row
      when (new.status = 'sectioned') execute function require_fitting_sections()
    """,
)

pub const sections_follow_settings = db_rules.on_update(
  "sections_follow_settings",
  "survey",
  """
    new.status <> 'sectioned'
      or new.route_revision = (select revision from route where id = new.route_id)
    """,
)

// ## Checked as a route's settings change

pub const new_settings_hide_sections = db_rules.on_update(
  "new_settings_hide_sections",
  "route",
  """
    new.revision = old.revision
      or not exists (select 1 from survey where route_id = new.id and status = 'sectioned')
    """,
)

// `new_settings_hide_sections` now covers this, since a new minimum is a new revision. It stays
// because databases have run it.
pub const new_minimum_hides_sections = db_rules.on_update(
  "new_minimum_hides_sections",
  "route",
  """
    new.min_section_m = old.min_section_m
      or not exists (select 1 from survey where route_id = new.id and status = 'sectioned')
    """,
)

// ## Checked as sections are written

// The job replaces a survey's sections and marks it as sectioned in one transaction. A rule
// that's checked at the commit couldn't tell that from an edit of sections that are on show.
pub const section_is_final = db_rules.on_update("section_is_final", "section", "false").ignorable()

// `require_survey_status` comes from `readings_need_uploading_survey`, in reading.stet.
pub const sections_need_sectioning_survey = db.step(
  "sections_need_sectioning_survey",
  """
    create trigger new_sections_need_sectioning_survey after insert on section
      referencing new table as changed
      for each statement execute function require_survey_status('sectioning');
    create trigger old_sections_need_sectioning_survey after delete on section
      referencing old table as changed
      for each statement execute function require_survey_status('sectioning');
    create function refuse_statement() returns trigger language plpgsql as $$
    begin
      raise exception 'broke the rule %', tg_name;
    end $$;
    create trigger sections_are_not_truncated before truncate on section
      for each statement execute function refuse_statement()
    """,
).ignorable()
