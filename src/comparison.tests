import json
import keys { FakeKeys }
import server/scenarios { TestClient }
import ./route_settings { Settings }
import ./scene {
  await_sections, read_pages, set_up, try_begin, try_set_minimum, upload, with_server,
}

with scenarios, Keys, KeyChecks = FakeKeys.with_keys([("DATABASE_URL", "".bytes)])

test "two years are compared over the road that both cover, whatever their own sections" {
  with_server(() => {
    (boss, truck) = set_up()
    earlier = upload(truck, "[3, 2, 2, 2, 3, 8]", start_m: 10, day: "2025-06-01")
    later = upload(truck, "[1, 2, 6, 6, 6, 1, 2, 3]", day: "2026-06-01")
    expect scene.spans(boss, later) == "0-20 20-50 50-80"

    path = "/surveys/{later}/comparison/{earlier}"
    rows = [
      `{"start_m":10,"end_m":20,"mean":2.000,"baseline_mean":3.000,"change":-1.000}`,
      `{"start_m":20,"end_m":50,"mean":6.000,"baseline_mean":2.000,"change":4.000}`,
      `{"start_m":50,"end_m":70,"mean":1.500,"baseline_mean":5.500,"change":-4.000}`,
    ]
    expect boss.get(path).json_at("items") == "[{rows.join(",")}]"
    next = boss.get("{path}?limit=2").text_at("next")
    expect boss.get("{path}?after={next}").json_at("items") == "[{rows[2]}]"
  })
}

test "a comparison takes two completed surveys of one route, and is empty if they only touch" {
  with_server(() => {
    (boss, truck) = set_up()
    id = upload(truck, "[1, 2]", start_m: 20)
    _ = await_sections(boss, id)
    for start_m in [0, 40] {
      neighbor = upload(truck, "[1, 2]", start_m: start_m)
      expect boss.get("/surveys/{id}/comparison/{neighbor}").int_at("items.size") == 0
    }

    elsewhere = upload(truck, "[1, 2]", scene.try_add_route(boss, "A2", 20).int_at("id"))
    unfinished = try_begin(truck, 1).int_at("id")
    expect boss.get("/surveys/{id}/comparison/{elsewhere}").contains("different_routes")
    expect boss.get("/surveys/{id}/comparison/{unfinished}").contains("not_complete")
    expect boss.get("/surveys/{unfinished}/comparison/{id}").contains("not_sectioned")
    expect boss.get("/surveys/{id}/comparison/99").status() == 404
  })
}

test "the change is the difference of the two rounded means" {
  with_server(() => {
    (boss, truck) = set_up()
    for readings in ["[1, 1.001, 1.001]", "[1, 1, 1.001]"] {
      _ = await_sections(boss, upload(truck, readings))
    }

    expect boss.get("/surveys/1/comparison/2").json_at("items")
      == `[{"start_m":0,"end_m":30,"mean":1.001,"baseline_mean":1.000,"change":0.001}]`
    expect boss.get("/surveys/2/comparison/1").json_at("items")
      == `[{"start_m":0,"end_m":30,"mean":1.000,"baseline_mean":1.001,"change":-0.001}]`
  })
}

// What a truck measured.
data Run { start_m: Int, readings: List<Roughness> }

fn Run.upload(self, truck: TestClient) -> Int {
  upload(truck, json.encode(@readings), start_m: @start_m)
}

fn Run.reading_at(self, at_m: Int) -> Roughness? { @readings.get((at_m - @start_m) / 10) }

// The comparison in slow words. It walks each section, and keeps the places that both runs have.
fn model(all_sections: [Section], run: Run, baseline: Run) -> List<Change> {
  var rows = List<Change>()
  for section in all_sections {
    var places = List<Int>(), total = 0, baseline_total = 0
    for at_m in section.start_m..section.end_m by 10 {
      (some(reading), some(earlier)) =
        (run.reading_at(at_m), baseline.reading_at(at_m)) else continue
      places.push(at_m)
      total += reading.units
      baseline_total += earlier.units
    }

    if places.is_empty() { continue }
    mean = (2 * total + places.size) / (2 * places.size)
    baseline_mean = (2 * baseline_total + places.size) / (2 * places.size)
    rows.push(Change {
      start_m: places[0],
      end_m: places[places.size - 1] + 10,
      mean: Measure.units(mean),
      baseline_mean: Measure.units(baseline_mean),
      change: Measure.units(mean - baseline_mean),
    })
  }

  rows
}

type Near = Int where 0 <= it <= 6
type Readings = List<Roughness> where 1 <= it.size <= 24
type Minimum = Int where 1 <= it <= 45
type PageSize = Int where 1 <= it <= 5

test "any two surveys' sections and comparisons, in pages of any size, agree with a slow model" (
  origin: units.Station,
  first: (Near, Readings),
  second: (Near, Readings),
  min_m: Minimum,
  limit: PageSize,
) {
  set_time_limit(5m)

  // They begin near each other, anywhere on the route, so that most pairs have road in common.
  runs = [first, second].map(((offset, readings)) => Run {
    start_m: (origin - 10 * offset).abs(),
    readings,
  })

  with_server(() => {
    (boss, truck) = set_up()
    _ = try_set_minimum(boss, min_m)
    ids = runs.map(run => run.upload(truck))
    for (at, other) in [(0, 1), (1, 0)] {
      _ = await_sections(boss, ids[at])
      shown = read_pages<Section>(boss, "/surveys/{ids[at]}/sections", limit)
      expect shown
        == sections.split(runs[at].readings, runs[at].start_m, Settings { min_section_m: min_m })
      expect read_pages<Change>(boss, "/surveys/{ids[at]}/comparison/{ids[other]}", limit)
        == model(shown, runs[at], runs[other])
    }
  })
}

test "a baseline may begin and end anywhere about a survey's sections" {
  set_time_limit(5m)
  with_server(() => {
    (boss, truck) = set_up()
    run = Run { start_m: 20, readings: [1, 1.002, 6, 6.5, 7.001, 0.25, 2] }
    id = run.upload(truck)
    expect scene.spans(boss, id) == "20-40 40-70 70-90"
    shown = read_pages<Section>(boss, "/surveys/{id}/sections", 3)

    // No two stretches of this road have the same sum, so a reading that's out of place shows.
    road = List<Roughness>.filled_by(11, at => Measure.units(3.pow(at)))
    for from in 0..road.size {
      for to in from + 1..=road.size {
        baseline = Run { start_m: 10 * from, readings: road[from..to] }
        path = "/surveys/{id}/comparison/{baseline.upload(truck)}"
        for limit in 1..=3 {
          expect read_pages<Change>(boss, path, limit) == model(shown, run, baseline)
        }
      }
    }
  })
}
