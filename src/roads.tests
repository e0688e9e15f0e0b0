import keys { FakeKeys }
import tasks
import server/scenarios { anonymous }
import server/test_db
import ./scene {
  set_up, spans, try_add_route, try_begin, try_complete, try_send, try_set_minimum, upload,
  with_server,
}

with scenarios, Keys, KeyChecks = FakeKeys.with_keys([("DATABASE_URL", "".bytes)])

test "adding a route takes a login, a new name and a minimum length" {
  with_server(() => {
    expect scene.try_log_in("admin", "a wrong guess").status() == 401
    expect try_add_route(anonymous(), "A1", 100).status() == 401

    boss = scene.admin()
    expect try_add_route(boss, "A1", 100).body
      == `{"id":1,"name":"A1","min_section_m":100,"min_difference":0.000,"breaks_m":[]}`
    expect try_add_route(boss, "A1", 200).status() == 409
    expect try_add_route(boss, "A2", 0).status() == 400
    expect try_add_route(boss, "", 100).status() == 400
  })
}

test "a route's name has 1 to 200 characters, however many bytes they take" {
  with_server(() => {
    boss = scene.admin()
    for (count, status) in [(0, 400), (200, 201), (201, 400)] {
      expect try_add_route(boss, "é".repeat(count), 20).status() == status
    }
  })
}

test "a route lists its own surveys, the latest first" {
  with_server(() => {
    (boss, truck) = set_up()
    other = try_add_route(boss, "A2", 50).int_at("id")
    for day in ["2025-06-01", "2026-06-01", "2024-06-01"] { _ = try_begin(truck, 1, day: day) }
    _ = try_begin(truck, other)

    listed = boss.get("/routes/1/surveys")
    expect List.filled_by(listed.int_at("items.size"), at => listed.int_at("items.{at}.id"))
      == [2, 1, 3]
    expect boss.get("/routes").int_at("items.size") == 2
    expect boss.get("/routes/{other}").int_at("min_section_m") == 50
    expect boss.get("/routes/9/surveys").status() == 404
  })
}

test "of a route's surveys that have one date, the last to begin is listed first, across pages" {
  with_server(() => {
    (boss, truck) = set_up()
    for day in ["2026-06-01", "2025-06-01", "2026-06-01", "2026-06-01"] {
      _ = try_begin(truck, 1, day: day)
    }

    listed = scene.read_pages<Survey>(boss, "/routes/1/surveys", 1)
    expect listed.map(survey => survey.id) == [4, 3, 1, 2]
  })
}

test "a new minimum sections the route's completed surveys again, and the old sections are hidden" {
  with_server(() => {
    (boss, truck) = set_up()
    other = upload(truck, "[1, 1, 5, 5]", try_add_route(boss, "A2", 20).int_at("id"))
    (id, unfinished) = (upload(truck, "[1, 1, 5, 5, 5, 1, 1, 1]"), try_begin(truck, 1).int_at("id"))
    expect spans(boss, id) == "0-20 20-50 50-80"
    expect try_set_minimum(boss, 0).status() == 400

    expect try_set_minimum(boss, 25).int_at("min_section_m") == 25
    expect boss.get("/surveys/{id}/sections").contains("not_sectioned")
    expect spans(boss, id) == "0-50 50-80"
    expect spans(boss, other) == "0-20 20-40"
    expect boss.get("/surveys/{unfinished}").text_at("status") == "uploading"

    expect try_set_minimum(boss, 20).status() == 200
    expect spans(boss, id) == "0-20 20-50 50-80"
  })
}

test "when two engineers set the minimum as a survey completes, its sections follow the last" {
  set_time_limit(5m)
  with_server(() => {
    (boss, truck) = set_up()
    id = try_begin(truck, 1).int_at("id")
    _ = try_send(truck, id, 0, "[1, 1, 5, 5, 5, 1, 1, 1]")
    replies = simulate(only: [:lost_reply], () => tasks.map_index(3, at => match at {
      0 => try_complete(truck, id, 80)
      1 => try_set_minimum(boss, 30)
      else => try_set_minimum(boss, 40)
    }))

    expect try_complete(truck, id, 80).status() == 200
    expect spans(boss, id) == match boss.get("/routes/1").int_at("min_section_m") {
      30 => "0-50 50-80"
      40 => "0-80"
      20 if replies[1..].all(reply => reply.end is not :status(200)) => "0-20 20-50 50-80"
      else => panic("a minimum that was acknowledged was lost")
    }
  })
}

test "trying one minimum after another queues each survey once" {
  with_server(() => {
    (boss, truck) = set_up()
    ids = List.filled_by(5, _ => upload(truck, "[1, 1, 5, 5, 5, 1, 1, 1]"))
    for min_m in 21..=30 { expect try_set_minimum(boss, min_m).status() == 200 }

    expect test_db.rows("select id from st_jobs").size <= ids.size
    for id in ids { expect spans(boss, id) == "0-50 50-80" }
  })
}
