import keys { FakeKeys }
import server/scenarios { anonymous, as_user }
import ./scene { try_add_route, try_log_in, with_server }

with scenarios, Keys, KeyChecks = FakeKeys.with_keys([("DATABASE_URL", "".bytes)])

test "only an admin adds, lists and removes engineers" {
  with_server(() => {
    (boss, ann) = (scene.admin(), scene.add_engineer("ann"))
    newcomer = `{"name":"bo","password":"a long enough password"}`
    expect anonymous().post("/engineers", newcomer).status() == 401
    expect ann.post("/engineers", newcomer).status() == 403
    expect ann.get("/engineers").status() == 403

    listed = boss.get("/engineers")
    expect listed.int_at("items.size") == 2 and listed.text_at("items.1.name") == "ann"
    expect ann.delete("/engineers/{listed.text_at("items.0.id")}").status() == 403
    expect try_add_route(ann, "A1", 100).status() == 201
    expect boss.delete("/engineers/{listed.text_at("items.1.id")}").status() == 204
    expect try_add_route(ann, "A2", 100).status() == 401
  })
}

test "a new password ends the old sessions, and so does logging out" {
  with_server(() => {
    ann = scene.add_engineer("ann")
    changed = ann.post(
      "/password",
      `{"password":"ann's first password","new_password":"one that only ann knows"}`,
    )
    expect changed.status() == 200 and try_add_route(ann, "A1", 100).status() == 401
    expect try_log_in("ann", "ann's first password").status() == 401

    again = as_user("ann").with_login(try_log_in("ann", "one that only ann knows"))
    expect again.post("/logout", "").status() == 204
    expect try_add_route(again, "A1", 100).status() == 401
  })
}
