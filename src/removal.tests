// What becomes of the requests that are on their way when their admin is removed.
import json
import keys { FakeKeys }
import tasks
import server/scenarios { Reply, TestClient, wait }
import server/test_db
import ./scene { log_in_admin, start_with, try_remove, with_first_admin }
import ./scene_db

with scenarios, Keys, KeyChecks = FakeKeys.with_keys([("DATABASE_URL", "".bytes)])

// From now on a write has to pass a gate, which is a table that the test can lock. Removing an
// admin doesn't.
fn add_gate() {
  scene_db.execute("create table gate ()")
  scene_db.execute("""
    create function pass_gate() returns trigger language plpgsql
    as 'begin lock table gate in share mode; return null; end'
    """)
  scene_db.execute("""
    do $$ begin
      create trigger pass_gate after insert or update on route
        for each row execute function pass_gate();
      create trigger pass_gate after insert on truck for each row execute function pass_gate();
      create trigger pass_gate after insert or delete on st_key
        for each row execute function pass_gate();
      create trigger pass_gate after insert or update of stamp on st_member
        for each row execute function pass_gate();
      create trigger engineer_passes_gate after delete on st_member
        for each row when (old.role = 0) execute function pass_gate();
    end $$
    """)
}

test "an admin who is removed while they're adding an engineer adds nobody" {
  with_first_admin("ann", () => {
    start_with("bob")
    (ann, ann_id) = log_in_admin("ann")
    (bob, _) = log_in_admin("bob")
    add_gate()
    (_, reply, _) = tasks.all(
      () => scene_db.hold("lock table gate", 2s),
      () => {
        wait(500ms)
        scene.try_add_engineer(ann, "mal")
      },
      () => {
        wait(1s)
        expect scene_db.is_held("gate") and try_remove(bob, ann_id).status() == 204
        expect scene.names(bob) == ["bob"]
      },
    )
    expect scene.names(bob) == ["bob"]
    expect reply.status() == 401
  })
}

table Write       | route: Str {
  add_engineer    | "POST /engineers"
  remove_engineer | "DELETE /engineers/:id"
  add_route       | "POST /routes"
  set_minimum     | "PATCH /routes/:id"
  add_truck       | "POST /trucks"
  replace_key     | "POST /trucks/:id/key"
  revoke_key      | "DELETE /trucks/:id/key"
  change_password | "POST /password"
}

test "those are all of an admin's writes, but for logging in and out" {
  with_first_admin("ann", () => {
    writes = scenarios.served_routes()
      .filter(((method, path)) => method != "GET" and not path.starts_with("/uploads"))
      .map(((method, path)) => "{method} {path}")
    expect writes.sorted()
      == (Write.all.map(write => "{write.route}") + ["POST /login", "POST /logout"]).sorted()
  })
}

// Ann has a route, a truck with a key, and the engineer eve. Bob was added after her.
data Agency { ann: TestClient, ann_id: Text, bob: TestClient, eve_id: Text }

fn Agency.new() -> Agency {
  start_with("bob")
  (ann, ann_id) = log_in_admin("ann")
  _ = scene.try_add_route(ann, "A1", 20)
  _ = scene.add_truck(ann, "north")
  eve_id = scene.try_add_engineer(ann, "eve").text_at("id")
  Agency { ann, ann_id, bob: log_in_admin("bob").0, eve_id }
}

fn Agency.ask_for(self, write: Write) -> Reply {
  match write {
    :add_engineer => scene.try_add_engineer(@ann, "mal")
    :remove_engineer => try_remove(@ann, @eve_id)
    :add_route => scene.try_add_route(@ann, "A2", 20)
    :set_minimum => scene.try_set_minimum(@ann, 30)
    :add_truck => @ann.post("/trucks", `{"name":"south"}`)
    :replace_key => scene.try_new_key(@ann, 1)
    :revoke_key => @ann.delete("/trucks/1/key")
    :change_password => {
      body = json.object().put("password", scene.admin_password).put("new_password", new_password)
      @ann.post("/password", body.finish())
    }
  }
}

const new_password: Str = "one that only ann knows"

// Returns what was saved when bob was answered.
fn Agency.remove_ann(self) -> List<List<Text?>> {
  expect try_remove(@bob, @ann_id).status() == 204
  saved()
}

// All that those writes can change, apart from ann's own account.
fn saved() -> List<List<Text?>> {
  test_db.rows("""
    select name from st_member where name <> 'ann' union all select route::text from route
    union all select truck::text from truck union all select id from st_key order by 1
    """)
}

// Ann's request was refused and saved nothing, or else it was saved before she was removed.
fn Agency.check(
  self,
  write: Write,
  reply: Reply,
  before: [List<Text?>],
  when_removed: [List<Text?>],
) {
  expect saved() == when_removed
  if write != :change_password {
    expect if when_removed == before {
      reply.status() == 401
    } else {
      reply.status() is 200 | 201 | 204
    }
  } else if reply.status() == 200 {
    expect scenarios.as_user("ann").with_login(reply).get("/routes").status() == 401
  }

  expect @ann.get("/routes").status() == 401
  for password in [scene.admin_password, new_password] {
    expect scene.try_log_in("ann", password).status() == 401
  }
}

test "no write that's held part-way is saved after its admin's removal" {
  write = each(Write.all)
  with_first_admin("ann", () => {
    agency = Agency()
    before = saved()
    add_gate()
    (_, reply, when_removed) = tasks.all(
      () => scene_db.hold("lock table gate", 2s),
      () => {
        wait(500ms)
        agency.ask_for(write)
      },
      () => {
        wait(1s)
        expect scene_db.is_held("gate")
        agency.remove_ann()
      },
    )
    agency.check(write, reply, before, when_removed)
  })
}

test "however a write races its admin's removal, nothing is saved after that" {
  set_time_limit(5m)
  write = each(Write.all)
  with_first_admin("ann", () => {
    agency = Agency()
    before = saved()
    (reply, when_removed) =
      simulate(only: [], () => tasks.all(() => agency.ask_for(write), () => agency.remove_ann()))
    agency.check(write, reply, before, when_removed)
  })
}

test "no write is saved if its admin is removed while its body is on its way" {
  set_time_limit(5m)
  write = each(Write.all.filter(write => not write.route.starts_with("DELETE")))

  // After a very slow body the library itself notices, and has the client try again.
  (span, status) = each((1s, 401), (10s, 503))
  with_first_admin("ann", () => {
    agency = Agency()
    before = saved()
    slow = Agency { ..agency, ann: agency.ann.with_slow_body(span) }
    (reply, _) = tasks.all(
      () => slow.ask_for(write),
      () => {
        wait(span / 2)
        agency.remove_ann()
      },
    )
    expect reply.status() == status and agency.ask_for(write).status() == 401
    expect saved() == before
  })
}
