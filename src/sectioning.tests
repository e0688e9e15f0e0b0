import json
import keys { FakeKeys }
import tasks
import server/scenarios { becomes_true, kill, start, wait }
import server/test_db
import ./scene {
  await_sections, set_up, spans, try_begin, try_complete, try_send, upload, with_server,
}

with scenarios, Keys, KeyChecks = FakeKeys.with_keys([("DATABASE_URL", "".bytes)])

test "a completed survey gets its sections" {
  with_server(() => {
    (boss, truck) = set_up()
    page = await_sections(boss, upload(truck, "[1, 2, 1, 2, 5, 7, 6]", start_m: 500))
    expect page.int_at("items.size") == 2
    expect page.json_at("items.0") == `{"start_m":500,"end_m":540,"mean":1.500,"std_dev":0.500}`
    expect page.json_at("items.1") == `{"start_m":540,"end_m":570,"mean":6.000,"std_dev":0.816}`
    expect spans(boss, upload(truck, "[3]")) == "0-10"
  })
}

test "the same readings get the same sections, however they were batched" {
  with_server(() => {
    (boss, truck) = set_up()
    whole = upload(truck, "[1, 1, 1, 9, 1, 1, 1, 4, 4]")
    in_parts = try_begin(truck, 1).int_at("id")
    _ = try_send(truck, in_parts, 0, "[1, 1, 1, 9]")
    _ = try_send(truck, in_parts, 30, "[9, 1, 1, 1, 4, 4]")
    _ = try_complete(truck, in_parts, 90)
    expect spans(boss, whole) == "0-30 30-70 70-90"
    expect await_sections(boss, in_parts).body == await_sections(boss, whole).body
  })
}

test "whatever fails, a truck that retries gets each reading counted once, and its sections" {
  set_time_limit(5m)
  with_server(() => {
    (boss, truck) = set_up()
    id = try_begin(truck, 1).int_at("id")
    (sent, completed) = simulate(() => {
      replies = (try_send(truck, id, 0, "[1, 1, 5, 5]"), try_complete(truck, id, 40))
      wait(1s)  // The job runs in this time.
      replies
    })

    // What was acknowledged isn't sent again, so it has to have been saved.
    if sent.end is not :status(200) {
      expect try_send(truck, id, 0, "[1, 1, 5, 5]").status() == 200
    }

    if completed.end is not :status(200) { expect try_complete(truck, id, 40).status() == 200 }
    expect spans(boss, id) == "0-20 20-40"
  })
}

test "sections that were worked out for earlier settings aren't saved" {
  (changes, expected) = each(
    (`{"min_section_m":30}`, "0-40"),
    (`{"min_difference":5}`, "0-40"),
    (`{"breaks_m":[500]}`, "0-20 20-40"),
  )
  with_server(() => {
    (boss, truck) = set_up()
    id = upload(truck, "[1, 1, 5, 5]")
    expect spans(boss, id) == "0-20 20-40"
    with db.Pool = db.new_pool(), db.Db = test_db.of_scene() {
      stale = work_out(id)
      expect boss.patch("/routes/1", changes).status() == 200
      kill()  // so that the new job doesn't get there first
      expect test_db.rows("select status from survey") == [[some("sectioning")]]

      // The stale job is the survey's only one, and the queue removes it as it saves.
      db.transaction(tx => {
        Queue {}.remove_for(edit tx, "1")
        save("1", edit tx, id, stale)
      })

      expect test_db.rows("select status from survey") == [[some("sectioning")]]
    }

    start([])
    expect spans(boss, id) == expected
  })
}

test "a spare job leaves a sectioned survey as it is" {
  with_server(() => {
    (boss, truck) = set_up()
    id = upload(truck, "[1, 1, 5, 5]")
    before = await_sections(boss, id).body
    with db.Pool = db.new_pool(), db.Db = test_db.of_scene() {
      db.transaction(tx => Queue {}.add(edit tx, "1", id))
    }

    expect becomes_true(1m, () => test_db.rows("select id from st_jobs").is_empty())
    expect boss.get("/surveys/{id}/sections").body == before
  })
}

test "trucks that upload one route at once each get their own sections" {
  with_server(() => {
    (boss, north) = set_up()
    trucks = [north, scene.add_truck(boss, "south"), scene.add_truck(boss, "east")]
    roads = ["[1, 1, 5, 5, 5]", "[1, 1, 1, 5, 5]", "[2, 2, 2]"]
    ids = tasks.map_index(3, at => upload(trucks[at], roads[at]))
    expect ids.map(id => spans(boss, id)) == ["0-20 20-50", "0-30 30-50", "0-30"]
  })
}

type Minimum = Int where 1 <= it <= 60
type Small = Int where 0 <= it <= 8
type FewBreaks = List<Small> where it.size <= 3

type Step =
  | upload
  | set_minimum(Minimum)
  | set_difference(Small)
  | set_breaks(FewBreaks)
  | pause
  | crash

type Steps = List<Step> where it.size <= 12

// One job more is work for nothing, and one fewer leaves a survey without its sections for good.
fn surveys_with_wrong_job_count() -> List<List<Text?>> {
  test_db.rows("""
    select survey.id, survey.status, count(job.id)
    from survey left join st_jobs job on job.value = survey.id::text
    group by survey.id having count(job.id) <> (survey.status = 'sectioning')::int
    """)
}

// Expects a change to have been refused just if it would leave any two breaks too close.
fn is_taken(reply: scenarios.Reply, min_m: Int, breaks_m: [units.Station]) -> Bool {
  is_roomy = breaks_m.all(one => breaks_m.count(other => (one - other).abs() < min_m) == 1)
  expect reply.status() == if is_roomy { 200 } else { 409 }
  is_roomy
}

test "after any steps, a survey has one job if it's waiting, and otherwise the right sections" (
  steps: Steps,
) {
  set_time_limit(5m)
  road: List<Roughness> = [1, 1, 5, 5, 5, 1, 1, 1]
  with_server(() => {
    (boss, truck) = set_up()
    var ids: List<Int> = [upload(truck, json.encode(road))]
    var settings = Settings { min_section_m: 20 }
    for step in steps {
      match step {
        :upload => ids.push(upload(truck, json.encode(road)))
        :set_minimum(min_m) => {
          reply = scene.try_set_minimum(boss, min_m)
          if is_taken(reply, min_m, settings.breaks_m) {
            settings = Settings { ..settings, min_section_m: min_m }
          }
        }
        :set_difference(least) => {
          expect boss.patch("/routes/1", "\{\"min_difference\":{least}}").status() == 200
          settings = Settings { ..settings, min_difference: units.Measure.units(1_000 * least) }
        }
        :set_breaks(places) => {
          breaks_m = places.map(place => units.Station(10 * place))
          reply = boss.patch("/routes/1", "\{\"breaks_m\":{json.encode(breaks_m)}}")
          if is_taken(reply, settings.min_section_m, breaks_m) {
            settings = Settings { ..settings, breaks_m: breaks_m.sorted() }
          }
        }
        :pause => wait(1s)
        :crash => {
          kill()
          start([])
        }
      }

      expect surveys_with_wrong_job_count() == []
      shown = boss.get("/surveys/{ids[0]}/sections")
      expect shown.contains("not_sectioned")
        or shown.json_at("items") == json.encode(sections.split(road, 0, settings))
    }

    for id in ids {
      expect await_sections(boss, id).json_at("items")
        == json.encode(sections.split(road, 0, settings))
    }

    expect surveys_with_wrong_job_count() == []
  })
}
