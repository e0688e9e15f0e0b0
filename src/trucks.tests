import keys { FakeKeys }
import tasks
import server/scenarios { checkpoint }
import ./scene { try_new_key, with_key, with_server }

with scenarios, Keys, KeyChecks = FakeKeys.with_keys([("DATABASE_URL", "".bytes)])

test "a truck's name has 1 to 200 characters, however many bytes they take" {
  with_server(() => {
    boss = scene.admin()
    for (count, status) in [(0, 400), (200, 201), (201, 400)] {
      body = json.object().put("name", "é".repeat(count)).finish()
      expect boss.post("/trucks", body).status() == status
    }
  })
}

test "only an admin who gives their password gets a truck a key" {
  with_server(() => {
    (boss, ann) = (scene.admin(), scene.add_engineer("ann"))
    expect ann.post("/trucks", `{"name":"north"}`).status() == 403
    expect boss.post("/trucks", `{"name":"north"}`).status() == 201
    expect boss.post("/trucks", `{"name":"north"}`).status() == 409
    expect ann.get("/trucks").json_at("items") == `[{"id":1,"name":"north"}]`

    expect try_new_key(ann, 1, "ann's first password").status() == 403
    expect try_new_key(boss, 1, "a wrong guess").status() == 403
    expect try_new_key(boss, 9).status() == 404
    expect with_key("north", try_new_key(boss, 1)).get("/whoami").int_at("truck_id") == 1
    expect ann.delete("/trucks/1/key").status() == 403
  })
}

test "a key that's replaced or revoked stops working, and other trucks' go on" {
  with_server(() => {
    boss = scene.admin()
    (north, south) = (scene.add_truck(boss, "north"), scene.add_truck(boss, "south"))
    renewed = with_key("north", try_new_key(boss, 1))
    expect north.get("/whoami").status() == 401 and renewed.get("/whoami").status() == 200

    expect boss.delete("/trucks/1/key").status() == 204
    expect renewed.get("/whoami").status() == 401
    expect south.get("/whoami").int_at("truck_id") == 2
  })
}

test "revoking is safe to repeat, and needs a truck but no key" {
  with_server(() => {
    boss = scene.admin()
    _ = boss.post("/trucks", `{"name":"north"}`)
    for _ in 0..2 { expect boss.delete("/trucks/1/key").status() == 204 }
    expect boss.delete("/trucks/9/key").status() == 404
  })
}

test "of two keys that are made at once, only one works" {
  with_server(() => {
    boss = scene.admin()
    _ = scene.add_truck(boss, "north")
    issued = tasks.map_index(2, _ => try_new_key(boss, 1))
    expect issued.map(reply => with_key("north", reply).get("/whoami").status()).sorted()
      == [200, 401]
  })
}

test "a truck isn't an engineer, and an engineer isn't a truck" {
  with_server(() => {
    boss = scene.admin()
    north = scene.add_truck(boss, "north")
    expect scene.try_add_route(north, "A1", 100).status() == 401
    expect try_new_key(north, 1).status() == 401
    expect boss.get("/whoami").status() == 401
  })
}

test "a key and a password are never logged or saved as they are" {
  with_server(() => {
    since = checkpoint()
    boss = scene.admin()
    _ = boss.post("/trucks", `{"name":"north"}`)

    // A reply that was kept for a retry would hold the key.
    retrying = boss.with_header("idempotency-key", "north's key")
    issued = try_new_key(retrying, 1)
    key = issued.text_at("key")
    expect not try_new_key(retrying, 1).contains(key)
    expect not boss.get("/trucks").contains(key)

    north = with_key("north", issued)
    expect north.get("/whoami").status() == 200
    expect scene.try_begin(north, 9).status() == 404
    expect boss.delete("/trucks/1/key").status() == 204
    expect north.get("/whoami").status() == 401

    expect since.places_reached("north") == [:peer("sql")]  // so the search does find a text
    expect since.places_reached(key) == [] and since.places_reached(scene.admin_password) == []
  })
}
