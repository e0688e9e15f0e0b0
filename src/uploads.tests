import keys { FakeKeys }
import tasks
import time
import server/scenarios { TestClient, kill, move_clock, start, wait }
import server/test_db
import ./scene { set_up, try_begin, try_complete, try_send, with_server }
import ./scene_db

with scenarios, Keys, KeyChecks = FakeKeys.with_keys([("DATABASE_URL", "".bytes)])

// Each reading in the database, as position:roughness.
fn stored() -> Text {
  test_db.rows("select at_m || ':' || roughness::float8 from reading order by survey_id, at_m")
    .map(cells => copy cells[0] else panic("neither column is null"))
    .join(" ")
}

test "a survey begins on a known route, at a multiple of ten metres" {
  with_server(() => {
    (boss, truck) = set_up()
    expect try_begin(boss, 1).status() == 401
    expect try_begin(truck, 9).status() == 404
    for start_m in [-10, 5, 100_000_010] { expect try_begin(truck, 1, start_m).status() == 400 }
    expect try_begin(truck, 1, day: "2027-02-30").status() == 400
    expect try_begin(truck, 1, day: "0000-01-01").status() == 400

    begun = try_begin(truck, 1, 500)
    expect begun.status() == 201 and begun.text_at("status") == "uploading"
    expect begun.int_at("truck_id") == 1 and begun.int_at("end_m") == 500
  })
}

test "batches leave no gap, and a repeat adds and changes nothing" {
  with_server(() => {
    (_, truck) = set_up()
    id = try_begin(truck, 1, 500).int_at("id")
    expect try_send(truck, id, 500, "[1, 2.5]").int_at("end_m") == 520
    expect try_send(truck, id, 500, "[1]").int_at("end_m") == 520
    expect try_send(truck, id, 500, `["1"]`).int_at("end_m") == 520  // A decimal may be in quotes.
    expect try_send(truck, id, 510, "[2.50, 3]").int_at("end_m") == 530

    expect try_send(truck, id, 520, "[4, 5]").contains("readings_differ")
    for from_m in [Int.min_value(), 490, 515, 540, Int.max_value()] {
      expect try_send(truck, id, from_m, "[3]").contains("out_of_place")
    }

    for bad in ["[]", "[1, -0.001]", "[10000.001]", "[1.2345]", "[null]", `["rough"]`] {
      expect try_send(truck, id, 530, bad).status() == 400
    }

    expect truck.get("/uploads/{id}").int_at("end_m") == 530
    expect stored() == "500:1 510:2.5 520:3"
  })
}

test "a survey is completed only where its readings end, and takes no more afterward" {
  with_server(() => {
    (boss, truck) = set_up()
    id = try_begin(truck, 1).int_at("id")
    expect try_complete(truck, id, 0).contains("no_readings")
    expect try_send(truck, id, 0, "[1, 1, 5, 5]").status() == 200
    for end_m in [30, 50] { expect try_complete(truck, id, end_m).contains("wrong_end") }
    expect try_complete(scene.add_truck(boss, "south"), id, 40).status() == 404
    expect boss.get("/surveys/{id}/sections").contains("not_sectioned")

    expect try_complete(truck, id, 40).text_at("status") == "sectioning"
    expect scene.spans(boss, id) == "0-20 20-40"
    expect try_complete(truck, id, 40).text_at("status") == "sectioned"
    expect try_send(truck, id, 20, "[5, 5]").status() == 200
    expect try_send(truck, id, 20, "[5, 5, 9]").contains("already_complete")
    expect truck.get("/surveys/{id}/sections").status() == 401
  })
}

test "only the truck that began a survey adds to it, and only with a good key" {
  with_server(() => {
    (boss, north) = set_up()
    south = scene.add_truck(boss, "south")
    id = try_begin(north, 1).int_at("id")
    expect try_send(south, id, 0, "[1]").status() == 404
    expect south.get("/uploads/{id}").status() == 404

    expect boss.delete("/trucks/1/key").status() == 204
    expect try_send(north, id, 0, "[2]").status() == 401
    expect try_send(scene.with_key("north", scene.try_new_key(boss, 1)), id, 0, "[3]").status()
      == 200
    expect stored() == "0:3"
  })
}

test "of two batches that are sent at once for the same road, one is kept whole" {
  with_server(() => {
    (_, truck) = set_up()
    id = try_begin(truck, 1).int_at("id")
    statuses = tasks.map(["[1, 2]", "[3, 4, 5]"], batch => try_send(truck, id, 0, batch).status())
    expect statuses.sorted() == [200, 409]
    expect stored() == if statuses[0] == 200 { "0:1 10:2" } else { "0:3 10:4 20:5" }
  })
}

fn retrying(truck: TestClient, key: Str) -> TestClient { truck.with_header("idempotency-key", key) }

fn survey_count() -> Int { test_db.rows("select id from survey").size }

test "a retry under its idempotency key begins no second survey, for a day" {
  with_server(() => {
    (boss, north) = set_up()
    first = try_begin(retrying(north, "run 1"), 1)
    _ = try_send(north, first.int_at("id"), 0, "[1]")
    kill()
    start([])
    move_clock(23h)
    again = try_begin(retrying(north, "run 1"), 1)
    expect again.status() == 201 and again.body == first.body
    expect again.contains("x-already-done") and not first.contains("x-already-done")

    other_request = try_begin(retrying(north, "run 1"), 1, start_m: 10)
    expect other_request.status() == 409 and other_request.text_at("code") == "key_reused"
    expect survey_count() == 1

    // Another key, an empty one, another truck's use of the same one and another day each begin
    // one.
    expect try_begin(retrying(north, "run 2"), 1).int_at("id") == 2
    for id in [3, 4] { expect try_begin(retrying(north, ""), 1).int_at("id") == id }
    south = scene.add_truck(boss, "south")
    expect try_begin(retrying(south, "run 1"), 1).int_at("truck_id") == 2
    move_clock(2h)
    expect try_begin(retrying(north, "run 1"), 1).int_at("id") == 6
  })
}

test "a refusal doesn't use up an idempotency key" {
  with_server(() => {
    (boss, north) = set_up()
    expect try_begin(retrying(north, "run 1"), 2).status() == 404
    _ = scene.try_add_route(boss, "A2", 20)
    expect try_begin(retrying(north, "run 1"), 2).status() == 201
  })
}

test "under a key that has begun a survey, a late date gets 409, and a default may be spelled out" {
  with_server(() => {
    (_, north) = set_up()
    truck = retrying(north, "run 1")
    first = truck.post("/uploads", `{"route_id":1,"surveyed_on":"2026-06-01"}`)
    late = truck.post("/uploads", `{"route_id":1,"surveyed_on":"9999-12-31"}`)
    expect late.status() == 409 and late.text_at("code") == "key_reused"

    again = try_begin(truck, 1, start_m: 0, day: "2026-06-01")
    expect again.status() == 201 and again.body == first.body
  })
}

// Sets the clocks of the server and its database. Call it before anyone logs in.
fn set_clock(to: Moment) { move_clock(to - Clock.now()) }

test "a survey can be dated tomorrow, and no later" {
  now = each("2027-01-07T00:00:00Z", "2027-01-07T23:59:00Z")
  with_server(() => {
    set_clock(time.parse(now) else panic("it's a time"))
    (_, north) = set_up()
    for day in ["2027-01-09", "9999-12-31"] {
      for route_id in [1, 9] {
        refused = try_begin(retrying(north, "run 1"), route_id, day: day)
        expect refused.status() == 400 and refused.contains("surveyed_on")
      }
    }

    expect survey_count() == 0
    expect try_begin(retrying(north, "run 1"), 1, day: "2027-01-08").status() == 201
    expect try_begin(north, 1, day: "1998-05-01").status() == 201
  })
}

type MinuteInFourYears = Int where 0 <= it < 1_461 * 24 * 60

test "at any time, a survey begins just if it's dated tomorrow or earlier" (
  minute: MinuteInFourYears,
  drawn: Date,
) {
  set_time_limit(5m)
  now = Date { year: 2027, month: 1, day: 1 }.start_of_day() + 1m * minute
  today = time.date(now).day_number()
  with_server(() => {
    set_clock(now)
    (_, truck) = set_up()
    for day in [drawn] + [-1, 0, 1, 2, 366].map(ahead => Date.from_day_number(today + ahead)) {
      is_allowed = day.year > 0 and day.start_of_day() <= now + 24h  // Postgres has no year 0.
      before = survey_count()
      status = try_begin(truck, 1, day: "{day}").status()
      expect (status, survey_count() - before) == if is_allowed { (201, 1) } else { (400, 0) }
    }
  })
}

test "a retry begins no second survey, though its truck has a new key" {
  is_revoked_first = each(false, true)
  with_server(() => {
    (boss, north) = set_up()
    first = try_begin(retrying(north, "run 1"), 1)
    if is_revoked_first { expect boss.delete("/trucks/1/key").status() == 204 }
    renewed = scene.with_key("north", scene.try_new_key(boss, 1))

    expect try_begin(retrying(north, "run 1"), 1).status() == 401
    expect try_begin(retrying(renewed, "run 1"), 1).body == first.body
    expect survey_count() == 1
  })
}

test "whatever fails, a request and its retries begin one survey" {
  set_time_limit(5m)
  with_server(() => {
    (_, north) = set_up()
    truck = retrying(north, "run 1")
    replies = simulate(() => tasks.map_index(2, _ => try_begin(truck, 1)))

    last = try_begin(truck, 1)
    expect last.status() == 201 and survey_count() == 1
    expect replies.all(reply => reply.end is not :status(201) or reply.body == last.body)
  })
}

type KeyEnding = revoked | replaced

fn end_key(boss: TestClient, how: KeyEnding) {
  match how {
    :revoked => expect boss.delete("/trucks/1/key").status() == 204
    :replaced => expect scene.try_new_key(boss, 1).status() == 201
  }
}

test "a request saves nothing if its key ends while its body is on its way" {
  (how, step) = (each(KeyEnding.all), each("begin", "send", "complete"))
  with_server(() => {
    (boss, north) = set_up()
    id = try_begin(north, 1).int_at("id")
    _ = try_send(north, id, 0, "[1]")
    slow = north.with_slow_body(10s)
    expect try_send(slow, id, 10, "[2]").status() == 200  // so slowness alone isn't refused
    before = boss.get("/routes/1/surveys").body

    (reply, _) = tasks.all(
      () => match step {
        "begin" => try_begin(slow, 1)
        "send" => try_send(slow, id, 20, "[3]")
        else => try_complete(slow, id, 20)
      },
      () => {
        wait(2s)
        end_key(boss, how)
      },
    )
    expect reply.status() == 401
    expect stored() == "0:1 10:2" and boss.get("/routes/1/surveys").body == before
  })
}

test "a batch that's being saved as its key ends is saved before the admin is answered" {
  how = each(KeyEnding.all)
  with_server(() => {
    (boss, north) = set_up()
    id = try_begin(north, 1).int_at("id")
    (_, reply, when_answered) = tasks.all(
      // The batch has passed its key's check when it comes to wait for this lock.
      () => scene_db.hold("lock table reading in share mode", 2s),
      () => {
        wait(500ms)
        try_send(north, id, 0, "[1, 2]")
      },
      () => {
        wait(1s)
        expect stored() == ""
        end_key(boss, how)
        stored()
      },
    )
    expect reply.status() == 200 and when_answered == "0:1 10:2"
    expect try_send(north, id, 20, "[3]").status() == 401
  })
}

test "however a batch races the end of its key, nothing is saved after that end" {
  set_time_limit(5m)
  how = each(KeyEnding.all)
  with_server(() => {
    (boss, north) = set_up()
    id = try_begin(north, 1).int_at("id")
    (reply, when_answered) = simulate(
      only: [],
      () => tasks.all(
        () => try_send(north, id, 0, "[1, 2]"),
        () => {
          end_key(boss, how)
          stored()
        },
      ),
    )
    expect stored() == when_answered
    expect (reply.status(), when_answered) is (200, "0:1 10:2") | (401, "")
  })
}
