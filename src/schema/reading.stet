// The rules of the table `reading`. `create_survey`, in survey.stet, gives it these columns:
//   survey_id  bigint, its survey
//   at_m       bigint, which with survey_id is the key
//   roughness  numeric(8, 3), from 0 to 10,000
import server/db
import server/db_rules

// What a truck sent stays as it was sent.
pub const reading_is_final = db_rules.on_update("reading_is_final", "reading", "false")

pub const reading_is_kept = db_rules.on_delete("reading_is_kept", "reading", "false").ignorable()

// This and the next are triggers because a step from db_rules costs something for each reading
// that's added, which made a long upload two to three times as slow.
pub const readings_fill_completed_survey = db.step(
  "readings_fill_completed_survey",
  """
    create function require_all_readings() returns trigger language plpgsql as $$
    begin
      if (select 10 * count(*) = new.end_m - new.start_m
            and bool_and(at_m >= new.start_m and at_m < new.end_m and at_m % 10 = 0)
          from reading where survey_id = new.id) is not true then
        raise exception 'broke the rule %', tg_name;
      end if;
      return null;
    end $$;
    create trigger readings_fill_completed_survey after update on survey for each row
      when (old.status = 'uploading' and new.status <> 'uploading')
      execute function require_all_readings()
    """,
).ignorable()

// It writes the survey's row so that no other transaction can change the status meanwhile, at
// any level of isolation. Once is enough, and each further write would slow the foreign keys.
pub const readings_need_uploading_survey = db.step(
  "readings_need_uploading_survey",
  """
    create function require_survey_status() returns trigger language plpgsql as $$
    declare
      ids bigint[] := array(select distinct survey_id from changed);
    begin
      update survey set status = status
      where id = any(ids) and xmin <> pg_current_xact_id()::xid;
      if exists (select 1 from survey where id = any(ids) and status <> tg_argv[0]) then
        raise exception 'broke the rule %', tg_name;
      end if;
      return null;
    end $$;
    create trigger readings_need_uploading_survey after insert on reading
      referencing new table as changed
      for each statement execute function require_survey_status('uploading')
    """,
).ignorable()
