// The tables, and the rules that the database itself keeps.
import server/api_keys_sql
import server/db
import server/db_rules
import server/idempotency_sql
import server/jobs_sql
import server/members_sql
import server/session_sql

pub type Migrations {}

// At startup the server runs any of these that it hasn't run before. To change a table, add a step
// at the end, and never edit one that has run.
pub Migrations is db.Schema {
  steps = [
    // Another app has another id, so neither starts on the other's database.
    db.app_id("76e8b3b8a1a0772b"),
    idempotency_sql.create_table,
    members_sql.create_table,
    session_sql.create_table,
    db.step(
      "create_route",
      """
        create table route (
          id bigserial primary key,
          name text not null unique,
          min_section_m bigint not null check (min_section_m >= 1))
        """,
    ),
    api_keys_sql.create_table,
    db.step(
      "create_truck",
      "create table truck (id bigserial primary key, name text not null unique)",
    ),
    db.step(
      "create_survey",
      """
        create table survey (
          id bigserial primary key,
          route_id bigint not null references route,
          truck_id bigint not null references truck,
          surveyed_on date not null,
          start_m bigint not null,
          end_m bigint not null check (end_m >= start_m),
          status text not null);
        create index survey_by_route on survey (route_id, surveyed_on, id);
        create table reading (
          survey_id bigint not null references survey,
          at_m bigint not null,
          roughness numeric(8, 3) not null check (roughness between 0 and 10000),
          primary key (survey_id, at_m))
        """,
    ),
    db_rules.on_update("reading_is_final", "reading", "false"),
    jobs_sql.create_calls_table,
    db.step(
      "create_section",
      """
        create table section (
          survey_id bigint not null references survey,
          start_m bigint not null,
          end_m bigint not null check (end_m > start_m),
          mean numeric(8, 3) not null,
          std_dev numeric(8, 3) not null,
          primary key (survey_id, start_m))
        """,
    ),

    // The proofs end at what `sections.split` returns. These check what's saved.
    db_rules.on_update(
      "sections_cover_survey",
      "survey",
      """
        new.status <> 'sectioned' or (
          new.end_m = (select max(end_m) from section where survey_id = new.id)
          and not exists (
            select 1 from (
              select start_m, lag(end_m, 1, new.start_m) over (order by start_m) as reached_m
              from section where survey_id = new.id) as joint
            where joint.start_m <> joint.reached_m))
        """,
    ),
    db_rules.on_update(
      "sections_are_long_enough",
      "survey",
      """
        new.status <> 'sectioned'
          or (select min(end_m - start_m) from section where survey_id = new.id)
            >= least(new.end_m - new.start_m, (select min_section_m from route where id = new.route_id))
        """,
    ),
    db_rules.on_update(
      "new_minimum_hides_sections",
      "route",
      """
        new.min_section_m = old.min_section_m
          or not exists (select 1 from survey where route_id = new.id and status = 'sectioned')
        """,
    ),

    // What a truck sent stays as it was sent. The builds before these steps keep their rules too.
    db_rules.on_delete("reading_is_kept", "reading", "false").ignorable(),
    db_rules.on_delete("survey_is_kept", "survey", "false").ignorable(),
    db_rules.on_insert(
      "survey_begins_empty",
      "survey",
      "new.status = 'uploading' and new.end_m = new.start_m",
    ).ignorable(),
    db_rules.on_update(
      "survey_only_moves_on",
      "survey",
      """
        (new.id, new.route_id, new.truck_id, new.surveyed_on, new.start_m)
          = (old.id, old.route_id, old.truck_id, old.surveyed_on, old.start_m)
        and case old.status
          when 'uploading' then new.status in ('uploading', 'sectioning') and new.end_m >= old.end_m
          when 'sectioning' then new.status in ('sectioning', 'sectioned') and new.end_m = old.end_m
          else new.status = 'sectioning' and new.end_m = old.end_m
        end
        """,
    ).ignorable(),

    // These are triggers because a step from db_rules costs something for each reading that's
    // added, which made a long upload two to three times as slow.
    db.step(
      "readings_fill_completed_survey",
      """
        create function require_all_readings() returns trigger language plpgsql as $$
        begin
          if (select 10 * count(*) = new.end_m - new.start_m
                and bool_and(at_m >= new.start_m and at_m < new.end_m and at_m % 10 = 0)
              from reading where survey_id = new.id) is not true then
            raise exception 'broke the rule %', tg_name;
          end if;
          return null;
        end $$;
        create trigger readings_fill_completed_survey after update on survey for each row
          when (old.status = 'uploading' and new.status <> 'uploading')
          execute function require_all_readings()
        """,
    ).ignorable(),

    // It writes the survey's row so that no other transaction can change the status meanwhile, at
    // any level of isolation. Once is enough, and each further write would slow the foreign keys.
    db.step(
      "readings_need_uploading_survey",
      """
        create function require_survey_status() returns trigger language plpgsql as $$
        declare
          ids bigint[] := array(select distinct survey_id from changed);
        begin
          update survey set status = status
          where id = any(ids) and xmin <> pg_current_xact_id()::xid;
          if exists (select 1 from survey where id = any(ids) and status <> tg_argv[0]) then
            raise exception 'broke the rule %', tg_name;
          end if;
          return null;
        end $$;
        create trigger readings_need_uploading_survey after insert on reading
          referencing new table as changed
          for each statement execute function require_survey_status('uploading')
        """,
    ).ignorable(),

    // The job replaces a survey's sections and marks it as sectioned in one transaction. A rule
    // that's checked at the commit couldn't tell that from an edit of sections that are on show.
    db_rules.on_update("section_is_final", "section", "false").ignorable(),
    db.step(
      "sections_need_sectioning_survey",
      """
        create trigger new_sections_need_sectioning_survey after insert on section
          referencing new table as changed
          for each statement execute function require_survey_status('sectioning');
        create trigger old_sections_need_sectioning_survey after delete on section
          referencing old table as changed
          for each statement execute function require_survey_status('sectioning');
        create function refuse_statement() returns trigger language plpgsql as $$
        begin
          raise exception 'broke the rule %', tg_name;
        end $$;
        create trigger sections_are_not_truncated before truncate on section
          for each statement execute function refuse_statement()
        """,
    ).ignorable(),

    // Each new admin's role. The admins from before this step all have the role 1.
    db.step("create_admin_role", "create sequence admin_role start 2").ignorable(),

    // Which admin added which engineer. It's here for its foreign key, which lets only an admin who
    // hasn't been removed add one.
    db.step(
      "create_addition",
      """
        create table addition (
          admin_id text not null references st_member on delete cascade,
          engineer_id text primary key references st_member on delete cascade)
        """,
    ).ignorable(),
    db_rules.on_delete(
      "later_admin_stays",
      "st_member",
      "old.role = 0 or exists (select 1 from st_member where role > old.role)",
    ).ignorable(),

    // A route's revision counts the changes to its settings, whichever program makes them. It goes
    // by all columns but the name, so that a setting that's added later counts too.
    db.step(
      "add_route_revision",
      """
        alter table route add column revision bigint not null default 1;
        create function count_revision() returns trigger language plpgsql as $$
        begin
          new.revision := old.revision;
          if to_jsonb(new) - 'name' <> to_jsonb(old) - 'name' then
            new.revision := old.revision + 1;
          end if;
          return new;
        end $$;
        create trigger count_revision before update on route
          for each row execute function count_revision()
        """,
    ).ignorable(),

    // An older build would section a survey without its route's breaks, so it mustn't start.
    db.step(
      "add_route_breaks",
      "alter table route add column breaks_m bigint[] not null default '\{}'",
    ).block_rollback(),
    db_rules.always(
      "breaks_are_apart",
      "route",
      """
        not exists (
          select 1 from generate_series(2, cardinality(route.breaks_m)) as later
          where route.breaks_m[later] - route.breaks_m[later - 1] < route.min_section_m)
        """,
    ),
    db.step(
      "add_route_min_difference",
      """
        alter table route add column min_difference numeric(8, 3) not null default 0
          check (min_difference between 0 and 10000)
        """,
    ).block_rollback(),

    // The revision of its route that a survey's sections were worked out under. An older build's
    // job doesn't set it, so one that's still running leaves the work to a newer one.
    db.step(
      "add_survey_route_revision",
      "alter table survey add column route_revision bigint not null default 0",
    ),
    db_rules.on_update(
      "sections_follow_settings",
      "survey",
      """
        new.status <> 'sectioned'
          or new.route_revision = (select revision from route where id = new.route_id)
        """,
    ),
    db_rules.on_update(
      "new_settings_hide_sections",
      "route",
      """
        new.revision = old.revision
          or not exists (select 1 from survey where route_id = new.id and status = 'sectioned')
        """,
    ),

    // This is a trigger because each step from db_rules that reads the sections costs something for
    // each one that's saved or deleted. Two more doubled the time to replace the largest survey's.
    db.step(
      "sections_fit_settings",
      """
        create function require_fitting_sections() returns trigger language plpgsql as $$
        declare
          settings route := (select route from route where id = new.route_id);
        begin
          if exists (
              select at_m from unnest(settings.breaks_m) as at_m
              where least(at_m - new.start_m, new.end_m - at_m) >= settings.min_section_m
              except select start_m from section where survey_id = new.id)
            or exists (
              select 1 from (
                select start_m, abs(mean - lag(mean) over (order by start_m)) as step
                from section where survey_id = new.id) as joint
              where step < settings.min_difference and start_m <> all(settings.breaks_m)) then
            raise exception 'broke the rule %', tg_name;
          end if;
          return null;
        end $$;
        create trigger sections_fit_settings after update on survey for each row
          when (new.status = 'sectioned') execute function require_fitting_sections()
        """,
    ),

    // A backup can't say which keys were revoked or replaced later, so a restore ends them all.
    db.clear_in_copies("delete from st_key"),

    // It's only for new surveys. Those from before this step keep their dates, and can go on.
    db_rules.on_insert(
      "survey_is_dated_by_tomorrow",
      "survey",
      "new.surveyed_on <= (now() at time zone 'UTC')::date + 1",
    ).ignorable(),
  ]
}
