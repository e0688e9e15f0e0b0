import keys { FakeKeys }
import server/access_test { Customer }
import server/request_search
import server/scenarios { anonymous }
import ./scene { admin, try_add_route, try_log_in, with_server }

// The test database accepts any client, so its password is empty.
with scenarios, Keys, KeyChecks = FakeKeys.with_keys([("DATABASE_URL", "".bytes)])

test "adding a route takes a login, a new name and a minimum length" {
  with_server(() => {
    expect try_log_in("admin", "a wrong guess").status() == 401
    expect try_add_route(anonymous(), "A1", 100).status() == 401

    boss = admin()
    expect try_add_route(boss, "A1", 100).body == `{"id":1,"name":"A1","min_section_m":100}`
    expect try_add_route(boss, "A1", 200).status() == 409
    expect try_add_route(boss, "A2", 0).status() == 400
    expect try_add_route(boss, "", 100).status() == 400
  })
}

// Trucks are what the server keeps apart. Engineers see all of their surveys.
fn set_up_truck(name: Str) -> Customer {
  (boss, engineer) = (admin(), scene.add_engineer(name))
  truck = scene.add_truck(boss, name)
  route_id = try_add_route(engineer, name, 20).int_at("id")
  id = scene.upload(truck, "[1, 1, 5, 5]", route_id)
  _ = scene.await_sections(engineer, id)
  _ = engineer.get("/surveys/{id}/comparison/{id}")
  _ = scene.try_send(truck, scene.try_begin(truck, route_id).int_at("id"), 0, "[2, 3]")
  Customer {
    people: [truck],
    staff: [boss, engineer],
    staff_only: ["/routes/*", "/surveys/*", "/trucks/*", "/engineers/*", "/password", "/logout"],
    refused: [(engineer, "POST DELETE /trucks/*"), (engineer, "/engineers/*")],
  }
}

// This finds each route by itself, including any that are added later.
test "each route keeps trucks apart, and each role to its own work" {
  set_time_limit(5m)
  access_test.run(with_server, set_up_truck, [:shared_input("POST /uploads", "route_id")])
}

test "no request panics or breaks a rule of the database" (seed: request_search.Seed) {
  set_time_limit(5m)
  request_search.run(with_server, seed, set_up_truck, requests: 250)
}
