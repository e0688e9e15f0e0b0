// Whoever runs the server adds an admin by starting it with a new ADMIN_NAME.
import keys { FakeKeys }
import tasks
import server/scenarios { TestClient }
import ./scene {
  admin_password, log_in_admin, start_with, try_log_in, try_remove, with_first_admin,
}

with scenarios, Keys, KeyChecks = FakeKeys.with_keys([("DATABASE_URL", "".bytes)])

fn is_outranked(reply: scenarios.Reply) -> Bool {
  reply.status() == 403 and reply.text_at("code") == "outranked"
}

test "a new admin removes an old one, whose engineers and trucks go on" {
  with_first_admin("ann", () => {
    (ann, ann_id) = log_in_admin("ann")
    eve = scene.add_engineer("eve", ann)
    _ = scene.try_add_route(ann, "A1", 20)
    truck = scene.add_truck(ann, "north")
    survey_id = scene.try_begin(truck, 1).int_at("id")

    start_with("bob")
    (bob, bob_id) = log_in_admin("bob")
    expect ann.post("/trucks", `{"name":"south"}`).status() == 201
    expect is_outranked(try_remove(ann, bob_id)) and is_outranked(try_remove(bob, bob_id))
    expect try_remove(eve, ann_id).status() == 403

    start_with("ann")
    expect is_outranked(try_remove(ann, bob_id))
    expect try_remove(bob, ann_id).status() == 204
    expect ann.get("/routes").status() == 401 and try_log_in("ann", admin_password).status() == 401
    expect try_log_in("eve", "eve's first password").status() == 200
    expect scene.try_send(truck, survey_id, 0, "[1, 1, 5, 5]").status() == 200
    expect scene.try_complete(truck, survey_id, 40).status() == 200
    expect scene.spans(eve, survey_id) == "0-20 20-40"

    for name in ["ann", "ANN"] {
      start_with(name)
      expect try_log_in(name, admin_password).status() == 401
      expect scene.names(bob) == ["eve", "bob"]
    }

    start_with("cat")
    (cat, cat_id) = log_in_admin("cat")
    (by_bob, by_cat) = tasks.all(() => try_remove(bob, cat_id), () => try_remove(cat, bob_id))
    expect by_cat.status() == 204 and by_bob.status() is 401 | 403
    expect scene.names(cat) == ["eve", "cat"]
  })
}
