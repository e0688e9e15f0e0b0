import keys { FakeKeys }
import tasks
import server/scenarios { Reply }
import ./scene {
  await_sections, describe_page, sections_after, set_up, spans, spans_in, upload, with_server,
}

with scenarios, Keys, KeyChecks = FakeKeys.with_keys([("DATABASE_URL", "".bytes)])

fn is_too_close(reply: Reply, pair: Str) -> Bool {
  reply.status() == 409
    and reply.text_at("code") == "breaks_too_close"
    and reply.text_at("error").contains(pair)
}

// That many breaks, as far along a route as they can be.
fn last_breaks(count: Int) -> Text {
  json.encode(List.filled_by(count, at => 100_000_000 - 100 * at))
}

test "a least difference finds a step on one side of the mean, and joins the earlier of equal pairs" {
  with_server(() => {
    (boss, truck) = set_up()
    id = upload(truck, "[1, 1, 3, 3, 5, 5]")
    two: List<Text> = ["0-40 (2.000, 1.000)", "40-60 (5.000, 0.000)"]
    expect describe_page(await_sections(boss, id)) == two
    expect describe_page(sections_after(boss, `{"min_difference":2}`, id))
      == ["0-20 (1.000, 0.000)", "20-40 (3.000, 0.000)", "40-60 (5.000, 0.000)"]
    expect boss.get("/routes/1").int_at("min_section_m") == 20
    expect describe_page(sections_after(boss, `{"min_difference":2.001}`, id)) == two
    for changes in [`{"min_difference":3.001}`, `{"min_difference":10000}`] {
      expect describe_page(sections_after(boss, changes, id)) == ["0-60 (3.000, 1.633)"]
    }
  })
}

test "the closer pair is joined first" {
  with_server(() => {
    (boss, truck) = set_up()
    id = upload(truck, "[1, 1, 1.8, 1.8, 2.4, 2.4, 2.4, 2.4]")
    expect describe_page(sections_after(boss, `{"min_difference":1}`, id))
      == ["0-20 (1.000, 0.000)", "20-80 (2.200, 0.283)"]
    expect describe_page(sections_after(boss, `{"min_difference":1.201}`, id))
      == ["0-80 (1.900, 0.574)"]
  })
}

test "the means that are compared are the rounded ones" {
  with_server(() => {
    (boss, truck) = set_up()
    id = upload(truck, "[1, 1, 1.499, 1.5]")
    expect describe_page(sections_after(boss, `{"min_difference":0.5}`, id))
      == ["0-20 (1.000, 0.000)", "20-40 (1.500, 0.001)"]
    expect describe_page(sections_after(boss, `{"min_difference":0.501}`, id))
      == ["0-40 (1.250, 0.250)"]
  })
}

test "breaks are shown in road order, and end sections unless they're too near an end" {
  with_server(() => {
    boss = scene.admin()
    truck = scene.add_truck(boss, "north")
    added = boss.post(
      "/routes",
      `{"name":"A1","min_section_m":20,"min_difference":1,"breaks_m":[90,10,500,40,70]}`,
    )
    expect added.json_at("min_difference") == "1.000"
    expect added.json_at("breaks_m") == "[10,40,70,90,500]"
    expect boss.get("/routes/1").body == added.body
    expect boss.get("/routes").json_at("items.0") == added.body

    expect describe_page(await_sections(boss, upload(truck, "[2, 2, 2, 2, 2, 2, 2, 2, 2, 2]")))
      == ["0-40 (2.000, 0.000)", "40-70 (2.000, 0.000)", "70-100 (2.000, 0.000)"]
    expect spans(boss, upload(truck, "[2, 2, 2, 2, 2, 2, 2]", start_m: 20)) == "20-40 40-70 70-90"
    expect spans(boss, upload(truck, "[2]", start_m: 30)) == "30-40"

    expect boss.patch("/routes/1", `{"min_difference":1.0,"breaks_m":[500,90,70,40,10]}`).body
      == added.body
    for id in 1..=3 {
      expect boss.get("/surveys/{id}").text_at("status") == "sectioned"
    }
  })
}

test "new breaks section a survey again, and replace the old ones" {
  with_server(() => {
    (boss, truck) = set_up()
    id = upload(truck, "[1, 1, 2, 2, 8, 8, 9, 9]")
    halves: List<Text> = ["0-40 (1.500, 0.500)", "40-80 (8.500, 0.500)"]
    expect describe_page(await_sections(boss, id)) == halves
    expect describe_page(sections_after(boss, `{"breaks_m":[40]}`, id)) == [
      "0-20 (1.000, 0.000)",
      "20-40 (2.000, 0.000)",
      "40-60 (8.000, 0.000)",
      "60-80 (9.000, 0.000)",
    ]

    expect describe_page(sections_after(boss, `{"breaks_m":[]}`, id)) == halves
    _ = sections_after(boss, `{"breaks_m":[40]}`, id)

    // Nothing is joined across the break, and the sheet and comparisons have the same sections.
    expect describe_page(sections_after(boss, `{"min_difference":10}`, id)) == halves
    expect scene.sheet_lines(boss.get("/surveys/{id}/sections.csv"))[1..]
      == ["1|2027-03-01|0|40|40|1.500|0.500", "1|2027-03-01|40|80|40|8.500|0.500"]
    changes = boss.get("/surveys/{id}/comparison/{upload(truck, "[1, 1, 1, 1, 1, 1, 1, 1]")}")
    expect spans_in(changes) == "0-40 40-80"
    expect changes.json_at("items.0.change") == "0.500"
      and changes.json_at("items.1.change") == "7.500"

    expect describe_page(sections_after(boss, `{"breaks_m":[]}`, id)) == ["0-80 (5.000, 3.536)"]
  })
}

test "a bad setting gets 400, breaks that are too close get 409, and neither changes anything" {
  with_server(() => {
    (boss, truck) = set_up()
    id = upload(truck, "[2, 2, 2, 2, 2, 2, 2, 2, 2, 2]")
    expect spans_in(sections_after(boss, `{"breaks_m":[40,70]}`, id)) == "0-40 40-70 70-100"
    before = boss.get("/routes").body

    expect boss.patch("/routes/1", `{}`).status() == 400
    expect boss.patch("/routes/1", `{"min_section_m":null,"breaks_m":[]}`).status() == 400
    bad_differences = ["-1", "0.0005", "10000.001", "null", "[]"]
    bad_breaks = ["[45]", "[-10]", "[100000010]", "null", "[null]", "40", last_breaks(1_001)]
    for bad in bad_differences.map(value => "\"min_difference\":{value}")
        + bad_breaks.map(value => "\"breaks_m\":{value}") {
      expect boss.patch("/routes/1", "\{{bad}}").status() == 400
      expect boss.patch("/routes/1", "\{\"min_section_m\":30,{bad}}").status() == 400
      expect boss.post("/routes", "\{\"name\":\"A2\",\"min_section_m\":30,{bad}}").status() == 400
    }

    for (changes, pair) in [
      (`{"breaks_m":[40,50]}`, "40 m and 50 m"),
      (`{"breaks_m":[40,40]}`, "40 m and 40 m"),
      (`{"breaks_m":[210,200,0,100,90]}`, "90 m and 100 m"),
      (`{"min_section_m":31}`, "40 m and 70 m"),
      (`{"min_section_m":31,"min_difference":1}`, "40 m and 70 m"),
    ] {
      expect is_too_close(boss.patch("/routes/1", changes), pair)
    }

    crowded = boss.post("/routes", `{"name":"A2","min_section_m":11,"breaks_m":[10,0]}`)
    expect is_too_close(crowded, "0 m and 10 m")
    expect boss.get("/routes").body == before
    expect spans_in(boss.get("/surveys/{id}/sections")) == "0-40 40-70 70-100"

    expect boss.patch("/routes/1", `{"min_section_m":30}`).json_at("breaks_m") == "[40,70]"
    expect boss.patch("/routes/1", `{"min_section_m":60,"breaks_m":[40,100]}`).status() == 200
    most = boss.patch("/routes/1", "\{\"breaks_m\":{last_breaks(1_000)}}")
    expect most.int_at("breaks_m.size") == 1_000 and most.int_at("min_section_m") == 60
  })
}

test "breaks_too_close comes after a 400 or a 404, and before name_taken" {
  with_server(() => {
    (boss, _) = set_up()
    crowded = boss.post("/routes", `{"name":"A1","min_section_m":20,"breaks_m":[50,40]}`)
    expect is_too_close(crowded, "40 m and 50 m")
    roomy = boss.post("/routes", `{"name":"A1","min_section_m":20,"breaks_m":[60,40]}`)
    expect roomy.status() == 409 and roomy.text_at("code") == "name_taken"
    expect boss.patch("/routes/9", `{"breaks_m":[50,40]}`).status() == 404
    expect boss.patch("/routes/1", `{"breaks_m":[50,40,45]}`).status() == 400
  })
}

test "engineers who change different settings at once, as a survey completes, all get their way" {
  set_time_limit(5m)
  with_server(() => {
    (boss, truck) = set_up()
    road = "[1, 2, 2, 4, 8, 8, 8, 9]"
    (first, second) = (upload(truck, road), scene.try_begin(truck, 1).int_at("id"))
    _ = scene.try_send(truck, second, 0, road)
    replies = simulate(only: [], () => tasks.map_index(4, at => match at {
      0 => scene.try_complete(truck, second, 80)
      1 => boss.patch("/routes/1", `{"min_section_m":10}`)
      2 => boss.patch("/routes/1", `{"min_difference":1.5}`)
      else => boss.patch("/routes/1", `{"breaks_m":[60]}`)
    }))

    expect replies.all(reply => reply.status() == 200)
    for id in [first, second] { expect spans(boss, id) == "0-30 30-40 40-60 60-80" }
  })
}

test "of a minimum and breaks that clash, and are sent at once, just one is taken" {
  set_time_limit(5m)
  with_server(() => {
    (boss, truck) = set_up()
    id = upload(truck, "[2, 2, 2, 2, 2, 2, 2, 2, 2, 2]")
    (raised, broken) = simulate(
      only: [],
      () => tasks.all(
        () => boss.patch("/routes/1", `{"min_section_m":31}`),
        () => boss.patch("/routes/1", `{"breaks_m":[40,70]}`),
      ),
    )

    (taken, refused) = if raised.status() == 200 { (raised, broken) } else { (broken, raised) }
    expect is_too_close(refused, "40 m and 70 m") and boss.get("/routes/1").body == taken.body
    expect spans(boss, id) == if raised.status() == 200 { "0-100" } else { "0-40 40-70 70-100" }
  })
}
