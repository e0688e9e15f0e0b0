import keys { FakeKeys }
import tasks
import server/access_test { Customer }
import server/request_search
import server/scenarios { anonymous, checkpoint, kill, start, wait }
import server/test_db
import server/two_worlds
import ./scene { admin, try_add_route, with_server }
import ./scene_db

// The test database accepts any client, so its password is empty.
with scenarios, Keys, KeyChecks = FakeKeys.with_keys([("DATABASE_URL", "".bytes)])

test "the server starts though it loses its connection as it looks for the admin" {
  with_server(() => {
    kill()
    since = checkpoint()
    (_, _, _) = tasks.all(
      () => scene_db.hold("lock table st_member", 2.5s),
      () => {
        wait(100ms)
        start([])
      },
      () => {
        wait(2s)
        expect test_db.rows("select pg_terminate_backend(pid) from pg_locks where not granted")
          == [[some("t")]]
      },
    )
    expect since.exit_codes() == []
    expect try_add_route(admin(), "A1", 100).status() == 201
  })
}

// Trucks are what the server keeps apart. Engineers see all of their surveys.
fn set_up_truck(name: Str) -> Customer {
  (boss, engineer) = (admin(), scene.add_engineer(name))
  truck = scene.add_truck(boss, name)
  settings = `"min_section_m":20,"min_difference":0.5,"breaks_m":[60]`
  route_id = engineer.post("/routes", "\{\"name\":\"{name}\",{settings}}").int_at("id")
  _ = engineer.patch("/routes/{route_id}", `{"min_difference":1,"breaks_m":[100,60]}`)
  id = scene.upload(truck, "[1, 1, 5, 5]", route_id)
  _ = scene.await_sections(engineer, id)
  for path in ["/surveys/{id}/sections", "/surveys/{id}/comparison/{id}"] {
    _ = engineer.get("{path}?after={engineer.get("{path}?limit=1").text_at("next")}")
  }

  for path in ["/surveys/{id}/sections", "/surveys/{id}/sections.csv"] {
    _ = engineer.get("{path}?from_m=10&to_m=30")
  }

  _ = scene.try_send(truck, scene.try_begin(truck, route_id).int_at("id"), 0, "[2, 3]")
  Customer {
    people: [truck],
    staff: [boss, engineer],
    staff_only: ["/routes/*", "/surveys/*", "/trucks/*", "/engineers/*", "/password", "/logout"],
    refused: [(engineer, "POST DELETE /trucks/*"), (engineer, "/engineers/*")],
  }
}

// Engineers see every route and truck, so the pages of those that they read are of no customer's.
// These ids come before the sequences', which leaves the customers' as they'd be without them.
fn with_spares(check: fn()) {
  with_server(() => {
    scene_db.execute("insert into route values (-2, 'spare 1', 20), (-1, 'spare 2', 20)")
    scene_db.execute("insert into truck values (-2, 'spare 1'), (-1, 'spare 2')")
    scene_db.execute("""
      insert into survey
      select id, -1, -1, '2026-06-01', 0, 0, 'uploading' from generate_series(-2, -1) id
      """)

    check()
  })
}

fn set_up_and_page(name: Str) -> Customer {
  customer = set_up_truck(name)
  engineer = customer.staff[1]
  for path in ["/routes?limit=1", "/trucks?limit=1", "/routes/-1/surveys?limit=1"] {
    _ = engineer.get("{path}&after={engineer.get(path).text_at("next")}")
  }

  customer
}

// This finds each route by itself, including any that are added later.
test "each route keeps trucks apart, and each role to its own work" {
  set_time_limit(5m)
  access_test.run(with_spares, set_up_and_page, [:shared_input("POST /uploads", "route_id")])
}

test "no request panics or breaks a rule of the database" (seed: request_search.Seed) {
  set_time_limit(5m)
  request_search.run(with_server, seed, set_up_truck, requests: 250)
}

// A truck's own refusals tell it whether a batch agrees with what's stored, and where that ends.
test "a truck can't tell what another truck measured, or how far it has got" {
  set_time_limit(5m)
  other_batch = each("[1, 7]", "[1, 2, 3]")
  two_worlds.run(with_server, worlds => {
    (boss, north) = scene.set_up()
    south = scene.add_truck(boss, "south")
    id = scene.try_begin(north, 1).int_at("id")
    _ = worlds.secretly_either(
      owner: boss,
      outsiders: [south, anonymous()],
      () => scene.try_send(north, id, 0, "[1, 2]"),
      () => scene.try_send(north, id, 0, other_batch),
    )

    _ = scene.try_send(south, id, 0, "[1, 2]")
    _ = scene.try_complete(south, id, 20)
    _ = scene.upload(south, "[1, 2]")

    // Engineers see what was measured once it's sectioned.
    _ = scene.try_complete(north, id, north.get("/uploads/{id}").int_at("end_m"))
    _ = scene.await_sections(boss, id)
  })
}
