import keys { FakeKeys }
import server/scenarios { TestClient }
import ./scene { spans, try_set_minimum, upload, with_server }

with scenarios, Keys, KeyChecks = FakeKeys.with_keys([("DATABASE_URL", "".bytes)])

// Route 1 gets the surveys 1, 2 and 3.
fn add_surveys(boss: TestClient, truck: TestClient) {
  expect spans(boss, upload(truck, "[1, 1, 1, 1, 1, 1, 5, 5, 1, 1, 5, 5]"))
    == "0-60 60-80 80-100 100-120"
  expect spans(boss, upload(truck, "[1, 1, 5, 5, 1, 1, 5, 5, 1, 1, 5, 5]"))
    == "0-20 20-40 40-60 60-80 80-100 100-120"
  expect spans(boss, upload(truck, "[1, 1, 1, 1, 5, 5, 5, 5, 5, 5, 5, 5]")) == "0-40 40-120"
}

test "a next from a survey's sections works only there, and only under its minimum" {
  with_server(() => {
    (boss, truck) = scene.set_up()
    add_surveys(boss, truck)
    first = boss.get("/surveys/1/sections?limit=2")
    next = first.text_at("next")
    expect scene.spans_in(first) == "0-60 60-80"
    for path in ["2/sections", "3/sections", "1/comparison/2"] {
      expect boss.get("/surveys/{path}?after={next}").status() == 400
    }

    second = boss.get("/surveys/1/sections?after={next}&limit=1")
    expect scene.spans_in(second) == "80-100"
    expect scene.spans_in(boss.get("/surveys/1/sections?after={second.text_at("next")}"))
      == "100-120"

    expect try_set_minimum(boss, 40).status() == 200
    for id in 1..=3 { _ = scene.await_sections(boss, id) }
    changed = boss.get("/surveys/1/sections?after={next}")
    expect changed.status() == 409 and changed.text_at("code") == "sections_changed"
    expect boss.get("/surveys/2/sections?after={next}").status() == 400
  })
}

test "a next from a comparison works only on that survey with that baseline" {
  with_server(() => {
    (boss, truck) = scene.set_up()
    add_surveys(boss, truck)
    first = boss.get("/surveys/2/comparison/1?limit=1")
    next = first.text_at("next")
    expect scene.spans_in(first) == "0-20"
    for path in ["2/comparison/3", "1/comparison/2", "2/sections"] {
      expect boss.get("/surveys/{path}?after={next}").status() == 400
    }

    expect boss.get("/surveys/2/comparison/1?after={next}").json_at("items.0")
      == `{"start_m":20,"end_m":40,"mean":5.000,"baseline_mean":1.000,"change":4.000}`
  })
}
