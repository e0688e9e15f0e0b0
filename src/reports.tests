import keys { FakeKeys }
import server/scenarios
import ./scene { await_sections, set_up, try_begin, upload, with_server }

with scenarios, Keys, KeyChecks = FakeKeys.with_keys([("DATABASE_URL", "".bytes)])

test "the sheet has a row for each section" {
  with_server(() => {
    (boss, truck) = set_up()
    id = upload(truck, "[1, 2, 1, 2, 5, 7, 6]", start_m: 500)
    _ = await_sections(boss, id)
    sheet = boss.get("/surveys/{id}/sections.csv")
    expect sheet.header("content-disposition").contains("A1 2027-03-01 sections.csv")
    expect scene.sheet_lines(sheet) == [
      "route_id|surveyed_on|start_m|end_m|length_m|mean|std_dev",
      "1|2027-03-01|500|540|40|1.500|0.500",
      "1|2027-03-01|540|570|30|6.000|0.816",
    ]

    expect truck.get("/surveys/{id}/sections.csv").status() == 401
    expect boss.get("/surveys/9/sections.csv").status() == 404
    expect boss.get("/surveys/{try_begin(truck, 1).int_at("id")}/sections.csv").status() == 409
  })
}

test "a route's name can't run as a formula, or choose the sheet's folder" {
  with_server(() => {
    (boss, truck) = set_up()
    id = upload(truck, "[1]", scene.try_add_route(boss, `=SUM(1,"2")/../x`, 20).int_at("id"))
    _ = await_sections(boss, id)
    sheet = boss.get("/surveys/{id}/sections.csv")
    expect scene.sheet_lines(sheet)[1] == "2|2027-03-01|0|10|10|1.000|0.000"
    expect not sheet.header("content-disposition").contains("/")
  })
}

test "sections come in pages, in road order" {
  with_server(() => {
    (boss, truck) = set_up()
    id = upload(truck, "[1, 1, 5, 5, 1, 1]", start_m: 80)
    _ = await_sections(boss, id)
    first = boss.get("/surveys/{id}/sections?limit=2")
    expect first.int_at("items.size") == 2 and first.int_at("items.1.end_m") == 120
    rest = boss.get("/surveys/{id}/sections?after={first.text_at("next")}")
    expect rest.int_at("items.size") == 1 and rest.int_at("items.0.start_m") == 120
  })
}
