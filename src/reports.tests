import json
import keys { FakeKeys }
import tasks
import server/scenarios { Reply, TestClient, wait }
import ./scene { await_sections, set_up, try_begin, try_set_minimum, upload, with_server }

with scenarios, Keys, KeyChecks = FakeKeys.with_keys([("DATABASE_URL", "".bytes)])

test "the sheet has a row for each section" {
  with_server(() => {
    (boss, truck) = set_up()
    id = upload(truck, "[1, 2, 1, 2, 5, 7, 6]", start_m: 500)
    _ = await_sections(boss, id)
    sheet = boss.get("/surveys/{id}/sections.csv")
    expect sheet.header("content-disposition").contains("A1 2027-03-01 sections.csv")
    expect scene.sheet_lines(sheet) == [
      "route_id|surveyed_on|start_m|end_m|length_m|mean|std_dev",
      "1|2027-03-01|500|540|40|1.500|0.500",
      "1|2027-03-01|540|570|30|6.000|0.816",
    ]

    expect truck.get("/surveys/{id}/sections.csv").status() == 401
    expect boss.get("/surveys/9/sections.csv").status() == 404
    expect boss.get("/surveys/{try_begin(truck, 1).int_at("id")}/sections.csv").status() == 409
  })
}

test "a route's name can't run as a formula, or choose the sheet's folder" {
  with_server(() => {
    (boss, truck) = set_up()
    id = upload(truck, "[1]", scene.try_add_route(boss, `=SUM(1,"2")/../x`, 20).int_at("id"))
    _ = await_sections(boss, id)
    sheet = boss.get("/surveys/{id}/sections.csv")
    expect scene.sheet_lines(sheet)[1] == "2|2027-03-01|0|10|10|1.000|0.000"
    expect not sheet.header("content-disposition").contains("/")
  })
}

test "sections come in pages, in road order" {
  with_server(() => {
    (boss, truck) = set_up()
    id = upload(truck, "[1, 1, 5, 5, 1, 1]", start_m: 80)
    _ = await_sections(boss, id)
    first = boss.get("/surveys/{id}/sections?limit=2")
    expect first.int_at("items.size") == 2 and first.int_at("items.1.end_m") == 120
    rest = boss.get("/surveys/{id}/sections?after={first.text_at("next")}")
    expect rest.int_at("items.size") == 1 and rest.int_at("items.0.start_m") == 120
  })
}

test "a page doesn't follow one that was read under another minimum" {
  with_server(() => {
    (boss, truck) = set_up()
    id = upload(truck, "[1, 1, 5, 5, 5, 1, 1, 1]")

    // Going on would leave out 20 to 50 when the minimum rises, and show it twice when it falls.
    for (from_m, to_m) in [(20, 30), (30, 20)] {
      for path in ["/surveys/{id}/sections", "/surveys/{id}/comparison/{id}"] {
        expect try_set_minimum(boss, from_m).status() == 200
        _ = await_sections(boss, id)
        second_page = "{path}?after={boss.get("{path}?limit=1").text_at("next")}"
        before = boss.get(second_page)
        expect before.status() == 200

        expect try_set_minimum(boss, to_m).status() == 200
        _ = await_sections(boss, id)
        refused = boss.get(second_page)
        expect refused.status() == 409 and refused.text_at("code") == "sections_changed"

        // A change that was undone counts too, and the reader can begin again.
        expect try_set_minimum(boss, from_m).status() == 200
        _ = await_sections(boss, id)
        expect boss.get(second_page).text_at("code") == "sections_changed"
        again = boss.get("{path}?after={boss.get("{path}?limit=1").text_at("next")}")
        expect again.json_at("items") == before.json_at("items")
      }
    }
  })
}

// Reads a list a row at a time, and begins again whenever it's refused.
fn spans_by_page(engineer: TestClient, path: Str, pause: Duration) -> Text {
  var found = List<Text>(), after = ""
  loop {
    page = engineer.get("{path}?limit=1&after={after}")
    if page.status() == 409 {
      (found, after) = ([], "")
      wait(100ms)
      continue
    }

    found.push("{page.int_at("items.0.start_m")}-{page.int_at("items.0.end_m")}")
    after = json.parse(page.body).at("next").opt_text() else return found.join(" ")
    wait(pause)
  }
}

test "engineers who page as the minimum changes each get one whole set of sections" {
  set_time_limit(5m)
  with_server(() => {
    (boss, truck) = set_up()
    id = upload(truck, "[1, 1, 5, 5, 5, 1, 1, 1]")
    _ = await_sections(boss, id)
    (quick, slow, changed) = simulate(
      only: [],
      () => tasks.all(
        () => spans_by_page(boss, "/surveys/{id}/sections", 0s),
        () => spans_by_page(boss, "/surveys/{id}/comparison/{id}", 2s),
        () => try_set_minimum(boss, 30),
      ),
    )
    expect changed.status() == 200
    for found in [quick, slow] { expect found == "0-20 20-50 50-80" or found == "0-50 50-80" }
  })
}

test "a page can't be asked for with part of a cursor" {
  with_server(() => {
    (boss, truck) = set_up()
    id = upload(truck, "[1, 1, 5, 5]")
    _ = await_sections(boss, id)
    path = "/surveys/{id}/sections"
    next = boss.get("{path}?limit=1").text_at("next")
    for after in ["20", "20.", "20.x", "sections_{id}.20.x", "sections_of_{id}.1.x"] {
      expect boss.get("{path}?after={after}").status() == 400
    }

    // One of these is in the form that earlier builds sent.
    for at in 1..next.size {
      for part in [next[..at], next[at..]] {
        expect boss.get("{path}?after={part}").status() == 400
      }
    }
  })
}
