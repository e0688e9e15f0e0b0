import json
import keys { FakeKeys }
import tasks
import server/scenarios { TestClient, wait }
import ./scene { await_sections, set_up, spans, try_set_minimum, upload, with_server }

with scenarios, Keys, KeyChecks = FakeKeys.with_keys([("DATABASE_URL", "".bytes)])

// Route 1 gets the surveys 1, 2 and 3.
fn add_surveys(boss: TestClient, truck: TestClient) {
  expect spans(boss, upload(truck, "[1, 1, 1, 1, 1, 1, 5, 5, 1, 1, 5, 5]"))
    == "0-60 60-80 80-100 100-120"
  expect spans(boss, upload(truck, "[1, 1, 5, 5, 1, 1, 5, 5, 1, 1, 5, 5]"))
    == "0-20 20-40 40-60 60-80 80-100 100-120"
  expect spans(boss, upload(truck, "[1, 1, 1, 1, 5, 5, 5, 5, 5, 5, 5, 5]")) == "0-40 40-120"
}

test "a next from a survey's sections works only there, and only under its minimum" {
  with_server(() => {
    (boss, truck) = set_up()
    add_surveys(boss, truck)
    first = boss.get("/surveys/1/sections?limit=2")
    next = first.text_at("next")
    expect scene.spans_in(first) == "0-60 60-80"
    for path in ["2/sections", "3/sections", "1/comparison/2"] {
      expect boss.get("/surveys/{path}?after={next}").status() == 400
    }

    second = boss.get("/surveys/1/sections?after={next}&limit=1")
    expect scene.spans_in(second) == "80-100"
    expect scene.spans_in(boss.get("/surveys/1/sections?after={second.text_at("next")}"))
      == "100-120"

    expect try_set_minimum(boss, 40).status() == 200
    for id in 1..=3 { _ = await_sections(boss, id) }
    changed = boss.get("/surveys/1/sections?after={next}")
    expect changed.status() == 409 and changed.text_at("code") == "sections_changed"
    expect boss.get("/surveys/2/sections?after={next}").status() == 400
  })
}

test "a next is refused once any setting has changed, but not if the same ones are sent" {
  path = each("/surveys/1/sections", "/surveys/1/comparison/1")
  with_server(() => {
    (boss, truck) = set_up()
    id = upload(truck, "[1, 1, 5, 5, 1, 1, 5, 5]")
    expect spans(boss, id) == "0-20 20-40 40-60 60-80"
    var next = boss.get("{path}?limit=1").text_at("next")
    expect boss.patch("/routes/1", `{"min_difference":0}`).status() == 200
    expect scene.spans_in(boss.get("{path}?limit=1&after={next}")) == "20-40"

    for changes in [`{"breaks_m":[30]}`, `{"min_difference":1}`, `{"breaks_m":[30,500]}`] {
      _ = scene.sections_after(boss, changes, id)
      refused = boss.get("{path}?after={next}")
      expect refused.status() == 409 and refused.text_at("code") == "sections_changed"

      next = boss.get("{path}?limit=1").text_at("next")
      expect boss.get("{path}?after={next}").status() == 200
    }
  })
}

test "a page doesn't follow one that was read under another minimum" {
  with_server(() => {
    (boss, truck) = set_up()
    id = upload(truck, "[1, 1, 5, 5, 5, 1, 1, 1]")

    // Going on would leave out 20 to 50 when the minimum rises, and show it twice when it falls.
    for (from_m, to_m) in [(20, 30), (30, 20)] {
      for path in ["/surveys/{id}/sections", "/surveys/{id}/comparison/{id}"] {
        expect try_set_minimum(boss, from_m).status() == 200
        _ = await_sections(boss, id)
        second_page = "{path}?after={boss.get("{path}?limit=1").text_at("next")}"
        before = boss.get(second_page)
        expect before.status() == 200

        expect try_set_minimum(boss, to_m).status() == 200
        _ = await_sections(boss, id)
        refused = boss.get(second_page)
        expect refused.status() == 409 and refused.text_at("code") == "sections_changed"

        // A change that was undone counts too, and the reader can begin again.
        expect try_set_minimum(boss, from_m).status() == 200
        _ = await_sections(boss, id)
        expect boss.get(second_page).text_at("code") == "sections_changed"
        again = boss.get("{path}?after={boss.get("{path}?limit=1").text_at("next")}")
        expect again.json_at("items") == before.json_at("items")
      }
    }
  })
}

// Reads a list a row at a time, and begins again whenever it's refused.
fn spans_by_page(engineer: TestClient, path: Str, pause: Duration) -> Text {
  var found = List<Text>(), after = ""
  loop {
    page = engineer.get("{path}?limit=1&after={after}")
    if page.status() == 409 {
      (found, after) = ([], "")
      wait(100ms)
      continue
    }

    found.push("{page.int_at("items.0.start_m")}-{page.int_at("items.0.end_m")}")
    after = json.parse(page.body).at("next").opt_text() else return found.join(" ")
    wait(pause)
  }
}

test "engineers who page as the minimum changes each get one whole set of sections" {
  set_time_limit(5m)
  with_server(() => {
    (boss, truck) = set_up()
    id = upload(truck, "[1, 1, 5, 5, 5, 1, 1, 1]")
    _ = await_sections(boss, id)
    (quick, slow, changed) = simulate(
      only: [],
      () => tasks.all(
        () => spans_by_page(boss, "/surveys/{id}/sections", 0s),
        () => spans_by_page(boss, "/surveys/{id}/comparison/{id}", 2s),
        () => try_set_minimum(boss, 30),
      ),
    )
    expect changed.status() == 200
    for found in [quick, slow] { expect found == "0-20 20-50 50-80" or found == "0-50 50-80" }
  })
}

test "a next from a comparison works only on that survey with that baseline" {
  with_server(() => {
    (boss, truck) = set_up()
    add_surveys(boss, truck)
    first = boss.get("/surveys/2/comparison/1?limit=1")
    next = first.text_at("next")
    expect scene.spans_in(first) == "0-20"
    for path in ["2/comparison/3", "1/comparison/2", "2/sections"] {
      expect boss.get("/surveys/{path}?after={next}").status() == 400
    }

    expect boss.get("/surveys/2/comparison/1?after={next}").json_at("items.0")
      == `{"start_m":20,"end_m":40,"mean":5.000,"baseline_mean":1.000,"change":4.000}`
  })
}

test "an earlier build's next is refused, even if its minimum is the route's revision" {
  with_server(() => {
    (boss, truck) = set_up()
    add_surveys(boss, truck)
    for path in ["/surveys/1/sections", "/surveys/1/comparison/2"] {
      earlier = boss.get("{path}?limit=1").text_at("next").replace("_of_", "_")
      expect boss.get("{path}?after={earlier}").status() == 400
    }
  })
}

test "a page can't be asked for with part of a cursor" {
  with_server(() => {
    (boss, truck) = set_up()
    id = upload(truck, "[1, 1, 5, 5]")
    _ = await_sections(boss, id)
    path = "/surveys/{id}/sections"
    next = boss.get("{path}?limit=1").text_at("next")
    for after in ["20", "20.", "20.x", "sections_{id}.20.x", "sections_of_{id}.1.x"] {
      expect boss.get("{path}?after={after}").status() == 400
    }

    // One of these is in the form that earlier builds sent.
    for at in 1..next.size {
      for part in [next[..at], next[at..]] {
        expect boss.get("{path}?after={part}").status() == 400
      }
    }
  })
}

// Finds each path that has a second page, with its `next`, including on routes that are added
// later.
fn every_list(boss: TestClient, last_id: Int) -> Map<Text, Text> {
  var lists = Map<Text, Text>()
  for (method, pattern) in scenarios.served_routes() {
    if method != "GET" { continue }
    for id in 1..=last_id {
      for baseline_id in 1..=last_id {
        path = pattern.replace(":id", "{id}").replace(":baseline_id", "{baseline_id}")
        first = boss.get("{path}?limit=1")
        if first.body.contains(`"next":"`) { lists[path] = first.text_at("next") }
        if not pattern.contains(":baseline_id") { break }
      }
    }
  }

  lists
}

test "every list takes its own next, and no other list's" {
  set_time_limit(5m)
  other_min_m = each(20, 30)
  with_server(() => {
    (boss, truck) = set_up()
    add_surveys(boss, truck)
    _ = scene.add_truck(boss, "south")
    _ = scene.try_add_route(boss, "A2", other_min_m)
    for _ in 4..=5 {
      _ = await_sections(boss, upload(truck, "[1, 1, 1, 5, 5, 5]", 2))
    }

    // The routes, the trucks, each route's surveys, and its surveys' sections and comparisons.
    lists = every_list(boss, 5)
    expect lists.size == 1 + 1 + 2 + (3 + 9) + (2 + 4)
    for from, next in lists {
      taken_by = lists.keys().filter(path => boss.get("{path}?after={next}").status() != 400)
      expect taken_by == [from] and boss.get("{from}?after={next}").status() == 200
    }
  })
}

test "what's missing or isn't ready says so, whichever next it's sent" {
  with_server(() => {
    (boss, truck) = set_up()
    add_surveys(boss, truck)
    unfinished = scene.try_begin(truck, 1).int_at("id")
    next = boss.get("/surveys/1/sections?limit=1").text_at("next")
    for path in [
      "/surveys/9/sections", "/surveys/9/comparison/1", "/surveys/1/comparison/9",
      "/routes/9/surveys",
    ] {
      expect boss.get("{path}?after={next}").status() == 404
    }

    for (path, code) in [
      ("{unfinished}/sections", "not_sectioned"),
      ("{unfinished}/comparison/1", "not_sectioned"),
      ("1/comparison/{unfinished}", "not_complete"),
    ] {
      refused = boss.get("/surveys/{path}?after={next}")
      expect refused.status() == 409 and refused.text_at("code") == code
    }

    // A comparison that has no rows refuses it too.
    apart = upload(truck, "[1]", start_m: 500)
    expect boss.get("/surveys/1/comparison/{apart}?after={next}").status() == 400
  })
}

test "a page has 1 to 1,000 sections, or 1 to 100 routes" {
  with_server(() => {
    (boss, truck) = set_up()
    _ = await_sections(boss, upload(truck, "[1, 1, 5, 5]"))
    for (path, most) in [("/surveys/1/sections", 1_000), ("/routes", 100)] {
      expect boss.get("{path}?limit={most}").status() == 200
      for limit in [0, most + 1] { expect boss.get("{path}?limit={limit}").status() == 400 }
    }
  })
}
