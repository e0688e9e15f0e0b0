import keys { FakeKeys }
import server/scenarios { anonymous }
import ./scene { admin, try_add_route, try_log_in, with_server }

// The test database accepts any client, so its password is empty.
with scenarios, Keys, KeyChecks = FakeKeys.with_keys([("DATABASE_URL", "".bytes)])

test "adding a route takes a login, a new name and a minimum length" {
  with_server(() => {
    expect try_log_in("admin", "a wrong guess").status() == 401
    expect try_add_route(anonymous(), "A1", 100).status() == 401

    boss = admin()
    expect try_add_route(boss, "A1", 100).body == `{"id":1,"name":"A1","min_section_m":100}`
    expect try_add_route(boss, "A1", 200).status() == 409
    expect try_add_route(boss, "A2", 0).status() == 400
    expect try_add_route(boss, "", 100).status() == 400
  })
}
