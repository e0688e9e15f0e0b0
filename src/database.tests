// No route should be able to break these rules, so the tests send statements of their own.
import error
import keys { FakeKeys }
import sql
import tasks
import server/scenarios { kill, start, wait }
import server/test_db
import ./units
import ./scene { set_up, try_begin, try_send, upload, with_server }
import ./scene_db

with scenarios, Keys, KeyChecks = FakeKeys.with_keys([("DATABASE_URL", "".bytes)])

// Survey 1 is sectioned, 2 is waiting for its job, and 3 is being uploaded. Each runs from 100 m to
// 140 m. Survey 4 has only been begun. The server is then stopped, so that they stay so.
fn with_surveys(check: fn()) {
  with_server(() => {
    (boss, truck) = set_up()
    _ = scene.try_add_route(boss, "A2", 20)
    _ = scene.add_truck(boss, "south")
    expect scene.spans(boss, upload(truck, "[1, 1, 5, 5]", start_m: 100)) == "100-120 120-140"
    for _ in 2..=4 { _ = try_begin(truck, 1, 100) }
    for id in [2, 3] { _ = try_send(truck, id, 100, "[1, 1, 5, 5]") }
    kill()
    expect refusal("update survey set status = 'sectioning' where id = 2") is none
    check()
  })
}

// Runs a statement in a transaction of its own, and returns why the database refused it.
fn refusal(statement: sql.Statement) -> error.Error? {
  scene_db.execute(statement) catch e { return e }

  none
}

fn breaks(rule: Str, statement: sql.Statement) -> Bool {
  refusal(statement) is some(e) and e.status == 500 and e.detail() == "it broke the rule {rule}"
}

// Whether one of our own triggers refuses it. Their errors have no rule's name, but Postgres's code
// for `raise exception`.
fn trips_trigger(statement: sql.Statement) -> Bool {
  refusal(statement) is some(e) and e.status == 500 and e.code == "P0001"
}

test "a reading is never changed or deleted, and a completed survey gets no more" {
  with_surveys(() => {
    for id in 1..=3 {
      expect breaks("reading_is_kept", "delete from reading where survey_id = {id} and at_m = 130")
      expect breaks("reading_is_final", "update reading set roughness = 2 where survey_id = {id}")
    }

    for id in [1, 2] {
      expect trips_trigger("insert into reading values ({id}, 140, 1)")
    }

    expect refusal("insert into reading values (3, 140, 1)") is none
    expect refusal("truncate reading") is some(e) and e.code == "55000"  // from reading_is_kept
  })
}

test "no survey begins with a date later than tomorrow" {
  with_surveys(() => {
    expect breaks(
      "survey_is_dated_by_tomorrow",
      "insert into survey values (5, 1, 1, '2027-03-03', 0, 0, 'uploading')",
    )
    expect refusal("insert into survey values (5, 1, 1, '2027-03-02', 0, 0, 'uploading')") is none
  })
}

test "a survey is never deleted, rewritten, shortened or opened again" {
  with_surveys(() => {
    expect breaks("survey_is_kept", "delete from survey where id = 4")
    expect breaks(
      "survey_begins_empty",
      "insert into survey values (5, 1, 1, now(), 0, 0, 'sectioned')",
    )
    expect breaks(
      "survey_begins_empty",
      "insert into survey values (5, 1, 1, now(), 0, 10, 'uploading')",
    )

    rule = "survey_only_moves_on"
    for id in [2, 3] {
      expect breaks(rule, "update survey set route_id = 2 where id = {id}")
      expect breaks(rule, "update survey set truck_id = 2 where id = {id}")
      expect breaks(rule, "update survey set surveyed_on = '2020-01-01' where id = {id}")
      expect breaks(rule, "update survey set start_m = 110 where id = {id}")
      expect breaks(rule, "update survey set end_m = 130 where id = {id}")
    }

    expect breaks(rule, "update survey set id = 5 where id = 4")
    expect breaks(rule, "update survey set status = 'lost' where id = 2")
    for id in [1, 2] {
      expect breaks(rule, "update survey set status = 'uploading' where id = {id}")
      expect breaks(rule, "update survey set status = 'sectioning', end_m = 150 where id = {id}")
    }
  })
}

test "a survey is completed only with one reading for each ten metres" {
  // Its end moves by one reading. That's missing, or outside, or out of step, or has another by it.
  added: List<Int> = each([], [90], [150], [145], [140, 150])
  with_surveys(() => {
    expect trips_trigger("update survey set status = 'sectioning' where id = 4")
    for at_m in added {
      expect refusal("insert into reading values (3, {at_m}, 1)") is none
    }

    expect trips_trigger("update survey set status = 'sectioning', end_m = 150 where id = 3")
  })
}

// Saves survey 1's sections with these bounds, as the job would. Returns why the database refused.
fn refusal_of_sections(bounds: [(Int, Int)]) -> Text? {
  (starts, ends) = (bounds.map(pair => pair.0), bounds.map(pair => pair.1))
  _ = scene_db.transact([
    "insert into section select 1, unnest({starts}::int8[]), unnest({ends}::int8[]), 1, 0",
    "update survey set status = 'sectioned', route_revision = 1 where id = 1",
  ]) catch e {
    return e.detail()
  }

  none
}

test "the database refuses sections with a gap, an overlap or a short one" {
  with_server(() => {
    (_, truck) = set_up()
    _ = upload(truck, "[1, 1, 5, 5, 5, 5]")
    kill()  // so that the job doesn't get there first
    uncovered = "it broke the rule sections_cover_survey"
    expect refusal_of_sections([]) == uncovered
    expect refusal_of_sections([(10, 60)]) == uncovered
    expect refusal_of_sections([(0, 50)]) == uncovered
    expect refusal_of_sections([(0, 20), (30, 60)]) == uncovered
    expect refusal_of_sections([(0, 30), (20, 60)]) == uncovered
    expect refusal_of_sections([(0, 50), (50, 60)]) == "it broke the rule sections_are_long_enough"
    expect refusal_of_sections([(0, 20), (20, 60)]) is none

    expect breaks("new_minimum_hides_sections", "update route set min_section_m = 30")
    expect breaks("reading_is_final", "update reading set roughness = 2")
  })
}

test "sections that are on show can't be changed, deleted or added to" {
  with_surveys(() => {
    expect breaks("section_is_final", "update section set mean = 2 where start_m = 100")
    expect breaks("section_is_final", "update section set end_m = 110 where start_m = 100")
    expect trips_trigger("delete from section where start_m = 100")
    expect trips_trigger("delete from section")
    expect trips_trigger("truncate section")
    expect trips_trigger("insert into section values (1, 110, 130, 1, 0)")

    // Only a survey that's waiting for its sections takes any, even beside one that does.
    expect trips_trigger("insert into section values (3, 100, 140, 1, 0)")
    expect trips_trigger("insert into section values (2, 100, 140, 1, 0), (1, 140, 160, 1, 0)")
    expect refusal("insert into section values (2, 100, 140, 1, 0)") is none
    expect refusal("delete from section where survey_id = 2") is none

    start([])
    expect scene.spans(scene.admin(), 1) == "100-120 120-140"
  })
}

test "a survey isn't put on show while another program is taking one of its sections away" {
  with_surveys(() => {
    expect refusal("insert into section values (2, 100, 120, 1, 0), (2, 120, 140, 5, 0)") is none
    (deleted, refused) = tasks.all(
      () => scene_db.transact(
        ["delete from section where survey_id = 2 and start_m = 120"],
        held: 2s,
      ),
      () => {
        wait(1s)

        // At this level, only the trigger's hold on the survey's row keeps the two apart.
        scene_db.execute_read_committed(
          "update survey set status = 'sectioned', route_revision = 1 where id = 2"
        ) catch e {
          return some(e)
        }

        none
      },
    )
    expect deleted == [1]
    expect refused is some(e) and e.detail() == "it broke the rule sections_cover_survey"
  })
}

test "a route's revision goes up with each change of a setting, and in no other way" {
  with_surveys(() => {
    for min_m in [30, 30, 20] {
      expect refusal("update route set min_section_m = {min_m} where id = 2") is none
    }

    expect refusal("update route set name = name || ' north', revision = 2") is none
    expect test_db.rows("select revision from route order by id") == [[some("1")], [some("3")]]
  })
}

test "a route's breaks are in order, with room for a section between them" {
  with_surveys(() => {
    expect refusal("update route set breaks_m = array[40, 60, 100] where id = 2") is none
    expect breaks("breaks_are_apart", "update route set min_section_m = 21 where id = 2")
    expect breaks("breaks_are_apart", "update route set breaks_m = array[90, 40] where id = 2")
    expect breaks("breaks_are_apart", "insert into route values (3, 'A3', 1, 1, array[40, 40])")
  })
}

test "sections are on show only under the settings that they were worked out for" {
  with_surveys(() => {
    expect breaks("new_settings_hide_sections", "update route set min_difference = 1")
    expect breaks("new_settings_hide_sections", "update route set breaks_m = array[120]")

    expect refusal("update survey set status = 'sectioning' where id = 1") is none
    expect refusal("update route set min_difference = 1") is none
    expect breaks("sections_follow_settings", "update survey set status = 'sectioned' where id = 1")
    expect refusal("update survey set status = 'sectioned', route_revision = 2 where id = 1")
      is none
  })
}

const show_again: Sql = """
  update survey set status = 'sectioned', route_revision = (select revision from route where id = 1)
  where id = 1
  """

// Hides survey 1's sections, and sets these settings. Its means are 1 and 5, and meet at 120 m.
fn set_settings(min_m: Int, min_difference: units.Roughness, breaks_m: [Int]) {
  expect refusal("update survey set status = 'sectioning' where id = 1") is none
  expect refusal("""
    update route
    set min_section_m = {min_m}, min_difference = {min_difference}, breaks_m = {breaks_m}::int8[]
    """)
    is none
}

test "sections aren't put on show if one runs across a break, or two neighbors are alike" {
  with_surveys(() => {
    for break_m in [110, 130] {
      set_settings(10, 0, [break_m])
      expect trips_trigger("{show_again}")
      set_settings(11, 0, [0, break_m, 500])
      expect refusal("{show_again}") is none
    }

    set_settings(20, 4, [])
    expect refusal("{show_again}") is none
    set_settings(20, 4.001, [100])
    expect trips_trigger("{show_again}")
    set_settings(20, 4.001, [120])
    expect refusal("{show_again}") is none
  })
}

test "an admin is deleted only if a later one stays" {
  with_server(() => {
    _ = scene.add_engineer("eve")
    scene.start_with("bob")
    expect breaks("later_admin_stays", "delete from st_member where name = 'bob'")
    expect breaks("later_admin_stays", "delete from st_member")
    expect refusal("delete from st_member where name <> 'bob'") is none
  })
}

test "a database from before these rules goes on with the surveys that it has" {
  rows: List<Sql> = [
    "insert into route values (1, 'A1', 20)",
    "insert into truck values (1, 'north')",
    "insert into survey values (1, 1, 1, '2026-06-01', 0, 40, 'sectioned'), (2, 1, 1, '2026-06-01', 0, 20, 'uploading')",
    "insert into reading values (1, 0, 1), (1, 10, 1), (1, 20, 5), (1, 30, 5), (2, 0, 1), (2, 10, 1)",
    "insert into section values (1, 0, 20, 1, 0), (1, 20, 40, 5, 0)",
  ]
  scene.with_older_database(:before_reading_is_kept, rows, () => {
    boss = scene.admin()
    expect boss.get("/routes/1").body
      == `{"id":1,"name":"A1","min_section_m":20,"min_difference":0.000,"breaks_m":[]}`
    expect scene.spans_in(boss.get("/surveys/1/sections")) == "0-20 20-40"
    expect trips_trigger("delete from section")
    expect scene.try_set_minimum(boss, 30).status() == 200
    expect scene.spans(boss, 1) == "0-40"

    truck = scene.with_key("north", scene.try_new_key(boss, 1))
    expect try_send(truck, 2, 20, "[1, 5, 5, 5]").status() == 200
    expect scene.try_complete(truck, 2, 60).status() == 200
    expect scene.spans(boss, 2) == "0-30 30-60"
  })
}

test "an upgrade ends no key, and its truck goes on with a survey that's dated in the future" {
  rows: List<Sql> = [
    "insert into route values (1, 'A1', 20)",
    "insert into truck values (1, 'north')",
    "insert into survey values (1, 1, 1, '9999-12-31', 0, 0, 'uploading')",

    // The older build made this key, just for this test.
    """
      insert into st_key (id, sum, holder, maker, scopes, name, made, kind)
      values ('18ab3566126c68d6', sha256('[REDACTED]'), 'tenant:device:1',
        'an admin', '', 'north', now(), 'device')
      """,
  ]
  scene.with_older_database(:before_restore_ends_keys, rows, () => {
    truck = scenarios.as_user("north")
      .with_header("authorization", "Bearer [REDACTED]")
    expect try_send(truck, 1, 0, "[1, 1, 5, 5]").status() == 200
    expect scene.try_complete(truck, 1, 40).status() == 200
    boss = scene.admin()
    expect scene.spans(boss, 1) == "0-20 20-40"
    expect boss.get("/routes/1/surveys").text_at("items.0.surveyed_on") == "9999-12-31"
    expect boss.get("/surveys/1/sections.csv").body.count("9999-12-31") == 2
  })
}
