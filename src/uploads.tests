import keys { FakeKeys }
import tasks
import server/scenarios
import server/test_db
import ./scene { set_up, try_begin, try_send, with_server }

with scenarios, Keys, KeyChecks = FakeKeys.with_keys([("DATABASE_URL", "".bytes)])

// Each reading in the database, as position:roughness.
fn stored() -> Text {
  test_db.rows("select at_m || ':' || roughness::float8 from reading order by survey_id, at_m")
    .map(cells => copy cells[0] else panic("neither column is null"))
    .join(" ")
}

test "a survey begins on a known route, at a multiple of ten metres" {
  with_server(() => {
    (boss, truck) = set_up()
    expect try_begin(boss, 1).status() == 401
    expect try_begin(truck, 9).status() == 404
    for start_m in [-10, 5, 100_000_010] { expect try_begin(truck, 1, start_m).status() == 400 }
    expect try_begin(truck, 1, day: "2027-02-30").status() == 400
    expect try_begin(truck, 1, day: "0000-01-01").status() == 400

    begun = try_begin(truck, 1, 500)
    expect begun.status() == 201 and begun.text_at("status") == "uploading"
    expect begun.int_at("truck_id") == 1 and begun.int_at("end_m") == 500
  })
}

test "batches leave no gap, and a repeat adds and changes nothing" {
  with_server(() => {
    (_, truck) = set_up()
    id = try_begin(truck, 1, 500).int_at("id")
    expect try_send(truck, id, 500, "[1, 2.5]").int_at("end_m") == 520
    expect try_send(truck, id, 500, "[1]").int_at("end_m") == 520
    expect try_send(truck, id, 500, `["1"]`).int_at("end_m") == 520  // A decimal may be in quotes.
    expect try_send(truck, id, 510, "[2.50, 3]").int_at("end_m") == 530

    expect try_send(truck, id, 520, "[4, 5]").contains("readings_differ")
    for from_m in [Int.min_value(), 490, 515, 540, Int.max_value()] {
      expect try_send(truck, id, from_m, "[3]").contains("out_of_place")
    }

    for bad in ["[]", "[1, -0.001]", "[10000.001]", "[1.2345]", "[null]", `["rough"]`] {
      expect try_send(truck, id, 530, bad).status() == 400
    }

    expect truck.get("/uploads/{id}").int_at("end_m") == 530
    expect stored() == "500:1 510:2.5 520:3"
  })
}

test "only the truck that began a survey adds to it, and only with a good key" {
  with_server(() => {
    (boss, north) = set_up()
    south = scene.add_truck(boss, "south")
    id = try_begin(north, 1).int_at("id")
    expect try_send(south, id, 0, "[1]").status() == 404
    expect south.get("/uploads/{id}").status() == 404

    expect boss.delete("/trucks/1/key").status() == 204
    expect try_send(north, id, 0, "[2]").status() == 401
    expect try_send(scene.with_key("north", scene.try_new_key(boss, 1)), id, 0, "[3]").status()
      == 200
    expect stored() == "0:3"
  })
}

test "of two batches that are sent at once for the same road, one is kept whole" {
  with_server(() => {
    (_, truck) = set_up()
    id = try_begin(truck, 1).int_at("id")
    statuses = tasks.map(["[1, 2]", "[3, 4, 5]"], batch => try_send(truck, id, 0, batch).status())
    expect statuses.sorted() == [200, 409]
    expect stored() == if statuses[0] == 200 { "0:1 10:2" } else { "0:3 10:4 20:5" }
  })
}
