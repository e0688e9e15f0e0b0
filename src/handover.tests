// Whoever runs the server adds an admin by starting it with a new ADMIN_NAME.
import keys { FakeKeys }
import sql
import tasks
import server/account
import server/scenarios
import ./scene {
  admin_password, log_in_admin, start_with, try_log_in, try_remove, with_first_admin,
}
import ./scene_db

with scenarios, Keys, KeyChecks = FakeKeys.with_keys([("DATABASE_URL", "".bytes)])

fn is_outranked(reply: scenarios.Reply) -> Bool {
  reply.status() == 403 and reply.text_at("code") == "outranked"
}

test "a new admin removes an old one, whose engineers and trucks go on" {
  with_first_admin("ann", () => {
    (ann, ann_id) = log_in_admin("ann")
    eve = scene.add_engineer("eve", ann)
    _ = scene.try_add_route(ann, "A1", 20)
    truck = scene.add_truck(ann, "north")
    survey_id = scene.try_begin(truck, 1).int_at("id")

    start_with("bob")
    (bob, bob_id) = log_in_admin("bob")
    expect ann.post("/trucks", `{"name":"south"}`).status() == 201
    expect is_outranked(try_remove(ann, bob_id)) and is_outranked(try_remove(bob, bob_id))
    expect try_remove(eve, ann_id).status() == 403

    start_with("ann")
    expect is_outranked(try_remove(ann, bob_id))
    expect try_remove(bob, ann_id).status() == 204
    expect ann.get("/routes").status() == 401 and try_log_in("ann", admin_password).status() == 401
    expect try_log_in("eve", "eve's first password").status() == 200
    expect scene.try_send(truck, survey_id, 0, "[1, 1, 5, 5]").status() == 200
    expect scene.try_complete(truck, survey_id, 40).status() == 200
    expect scene.spans(eve, survey_id) == "0-20 20-40"

    for name in ["ann", "ANN"] {
      start_with(name)
      expect try_log_in(name, admin_password).status() == 401
      expect scene.names(bob) == ["eve", "bob"]
    }

    start_with("cat")
    (cat, cat_id) = log_in_admin("cat")
    (by_bob, by_cat) = tasks.all(() => try_remove(bob, cat_id), () => try_remove(cat, bob_id))
    expect by_cat.status() == 204 and by_bob.status() is 401 | 403
    expect scene.names(cat) == ["eve", "cat"]
  })
}

test "a start warns only if its ADMIN_NAME isn't a working admin's" {
  with_first_admin("ann", () => {
    _ = scene.add_engineer("eve", log_in_admin("ann").0)
    for (name, warns) in [("ann", false), ("bob", false), ("ann", false), ("eve", true)] {
      before = warning_count()
      start_with(name)
      expect (warning_count() > before) == warns
    }

    eve = scenarios.as_user("eve").with_login(try_log_in("eve", "eve's first password"))
    expect eve.get("/engineers").status() == 403
  })
}

fn warning_count() -> Int {
  scenarios.server_log(0).count(line => line.contains("WARNING"))
}

// The admins ann and bob, as a build that had no order of admins saved them.
fn with_old_admins(check: fn()) {
  rows: List<Sql> = [
    """
      insert into st_member (id, name, login_name, confirmed_name, role, stamp) values
        ('m06647a605e6a47e05d19521625293249', 'ann', 'ann', 'ann', 1, ''),
        ('m06647a607d29905a3b78c2793ab7a7a9', 'bob', 'bob', 'bob', 1, '')
      """,
    "insert into st_added_admin select encode(sha256(name::bytea), 'hex') from st_member",
  ]
  scene.with_older_database(:before_create_admin_role, rows, admin_name: "bob", () => {
    // Only a hash that's made in the scene works there.
    hash = with account.Logins = account.new_logins(account.AttemptLimits {}) {
      account.hash(admin_password)
    }

    scene_db.execute("update st_member set stamp = {hash}")
    check()
  })
}

test "admins from before they had an order can't remove each other, and a new one removes both" {
  with_old_admins(() => {
    (ann, ann_id) = log_in_admin("ann")
    (bob, bob_id) = log_in_admin("bob")
    expect is_outranked(try_remove(ann, bob_id)) and is_outranked(try_remove(bob, ann_id))

    start_with("cat")
    (cat, _) = log_in_admin("cat")
    expect try_remove(cat, ann_id).status() == 204 and try_remove(cat, bob_id).status() == 204
    expect scene.names(cat) == ["cat"]
  })
}

type Person = ann | bob | cat | dan
type Step = start(Person) | remove(by: Person, whom: Person)
type Steps = List<Step> where it.size <= 12

// The admins in slow words. `added_at` has everyone who has ever been one, and the step that added
// them.
data Model { added_at: Map<Person, Int>, removed: Set<Person> = Set() }

fn Model.admins(self) -> List<Person> {
  @added_at.keys().filter(person => not @removed.has(person))
}

fn Model.remove(edit self, by: Person, whom: Person) {
  if not (@admins().has(by) and @admins().has(whom)) { return }
  (caller, _) = log_in_admin(by.name)
  (removed, id) = log_in_admin(whom.name)
  reply = try_remove(caller, id)
  if @added_at[whom] < @added_at[by] {
    expect reply.status() == 204 and removed.get("/routes").status() == 401
    @removed.add(whom)
  } else {
    expect is_outranked(reply) and removed.get("/routes").status() == 200
  }
}

fn follow(steps: [Step], first_admins: [Person]) {
  var model = Model { added_at: Map.of(first_admins, person => (person, -1)) }
  for at, step in steps {
    match step {
      :start(person) => {
        start_with(person.name)
        _ = model.added_at.get_or_insert(person, at)
        expect try_log_in(person.name, admin_password).status()
          == if model.removed.has(person) { 401 } else { 200 }
      }
      :remove(by, whom) => model.remove(by, whom)
    }
  }

  // Whatever has happened, and whatever the others try first, a new name regains control.
  start_with("eve")
  (eve, eve_id) = log_in_admin("eve")
  expect scene.names(eve).sorted()
    == (model.admins().map(person => "{person.name}") + ["eve"]).sorted()
  for by in model.admins() {
    for whom in Person.all { model.remove(by, whom) }
  }

  for person in model.admins() {
    (admin, id) = log_in_admin(person.name)
    expect is_outranked(try_remove(admin, eve_id)) and try_remove(eve, id).status() == 204
  }

  expect is_outranked(try_remove(eve, eve_id)) and scene.names(eve) == ["eve"]
}

test "after any starts and removals, an admin removes just those who were added before them" (
  is_old_database: Bool,
  steps: Steps,
) {
  set_time_limit(5m)
  if is_old_database {
    with_old_admins(() => follow(steps, [:ann, :bob]))
  } else {
    with_first_admin("ann", () => follow(steps, [:ann]))
  }
}
