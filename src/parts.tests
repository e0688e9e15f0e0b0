import csv
import format { Flat }
import json { Json }
import keys { FakeKeys }
import random
import tasks
import server/scenarios { TestClient }
import ./route_settings { Breaks }
import ./scene { await_sections, describe, read_pages, set_up, spans_in, upload, with_server }
import ./units { Measure }

with scenarios, Keys, KeyChecks = FakeKeys.with_keys([("DATABASE_URL", "".bytes)])

const road: Str = "[1, 1, 1, 2, 5, 7, 6, 6, 1, 2, 2, 2]"
const whole_list: Str = "0-40 (1.250, 0.433), 40-80 (6.000, 0.707), 80-120 (1.750, 0.433)"

// Survey 1 is then sectioned.
fn set_up_survey(readings: Str = road, start_m: Int = 0) -> (TestClient, TestClient) {
  (boss, truck) = set_up()
  _ = await_sections(boss, upload(truck, readings, start_m: start_m))
  (boss, truck)
}

// A row of a part, as a client reads it.
data Received is Json {
  section: Flat<Section>,
  inside_m: Int,
  inside_mean: Measure,
  inside_std_dev: Measure,
}

// Reads all of survey 1 in pages and as a sheet, which have to agree.
fn read_whole(engineer: TestClient) -> List<Section> {
  rows = read_pages<Section>(engineer, "/surveys/1/sections", 1_000)
  expect download(engineer, "") == ["{section_columns}"] + rows.map(cells_of)
  rows
}

// The same, for a part.
fn read_part(engineer: TestClient, query: Str, limit: Int) -> List<Received> {
  rows = read_pages<Received>(engineer, "/surveys/1/sections?{query}", limit)
  lines = download(engineer, query)
  expect lines[0] == "{section_columns}|inside_m|inside_mean|inside_std_dev"
  expect lines[1..] == rows.map(row => {
    "{cells_of(row.section.value)}|{row.inside_m}|{row.inside_mean}|{row.inside_std_dev}"
  })

  rows
}

// Returns the lines of survey 1's sheet, whose name is the same for any part.
fn download(engineer: TestClient, query: Str) -> List<Text> {
  sheet = engineer.get("/surveys/1/sections.csv?{query}")
  expect sheet.header("content-disposition").contains("A1 2027-03-01 sections.csv")
  scene.sheet_lines(sheet)
}

const section_columns: Str = "route_id|surveyed_on|start_m|end_m|length_m|mean|std_dev"

fn cells_of(row: Section) -> Text {
  "1|2027-03-01|{row.start_m}|{row.end_m}|{row.end_m - row.start_m}|{row.mean}|{row.std_dev}"
}

// Writes a part's rows as "start-end (mean, standard deviation)".
fn shown(engineer: TestClient, query: Str) -> Text {
  rows = if query.is_empty() {
    read_whole(engineer)
  } else {
    read_part(engineer, query, 1_000).map(row => row.section.value)
  }

  expect read_pages<Section>(engineer, "/surveys/1/sections?{query}", 1) == rows
  rows.map(describe).join(", ")
}

// Writes each row as `shown` does, and then "[inside_m, inside_mean, inside_std_dev]".
fn shown_inside(engineer: TestClient, query: Str) -> List<Text> {
  rows = read_part(engineer, query, 1)
  for limit in [2, 1_000] { expect read_part(engineer, query, limit) == rows }
  rows.map(row => {
    "{describe(row.section.value)} [{row.inside_m}, {row.inside_mean}, {row.inside_std_dev}]"
  })
}

test "a part leaves out the sections that only touch it" {
  with_server(() => {
    (boss, _) = set_up_survey()
    expect shown(boss, "") == whole_list
    expect shown(boss, "from_m=40&to_m=80") == "40-80 (6.000, 0.707)"

    _ = scene.sections_after(boss, `{"breaks_m":[60]}`, 1)
    expect shown(boss, "from_m=60") == "60-80 (6.000, 0.000), 80-120 (1.750, 0.433)"
  })
}

test "a section that runs past a part is trimmed, and has the figures of what's left" {
  with_server(() => {
    (boss, _) = set_up_survey()
    expect shown(boss, "from_m=20&to_m=100")
      == "20-40 (1.500, 0.500), 40-80 (6.000, 0.707), 80-100 (1.500, 0.500)"
    expect shown(boss, "from_m=50") == "50-80 (6.333, 0.471), 80-120 (1.750, 0.433)"
    expect shown(boss, "to_m=60") == "0-40 (1.250, 0.433), 40-60 (6.000, 1.000)"
    expect shown(boss, "from_m=50&to_m=70") == "50-70 (6.500, 0.500)"
    expect shown(boss, "") == whole_list
  })
}

test "a section is shown whole if what's left would be shorter than the minimum" {
  with_server(() => {
    (boss, _) = set_up_survey()
    expect shown(boss, "from_m=30&to_m=90") == whole_list
    expect shown(boss, "from_m=30&to_m=60") == "0-40 (1.250, 0.433), 40-60 (6.000, 1.000)"
    expect shown(boss, "from_m=50&to_m=60") == "40-80 (6.000, 0.707)"

    // No section of a survey that's shorter than the minimum has to reach it.
    _ = scene.sections_after(boss, `{"min_section_m":120}`, 1)
    expect spans_in(boss.get("/surveys/1/sections?from_m=110")) == "0-120"
    _ = scene.sections_after(boss, `{"min_section_m":121}`, 1)
    expect shown(boss, "from_m=110") == "110-120 (2.000, 0.000)"
  })
}

test "a section is shown whole if what's left would be too like its neighbor" {
  with_server(() => {
    (boss, _) = set_up_survey("[1, 1, 1, 2, 2, 5, 5, 6, 6, 6]")
    both = "0-50 (1.400, 0.490), 50-100 (5.600, 0.490)"
    _ = scene.sections_after(boss, `{"min_difference":3.6}`, 1)
    expect shown(boss, "") == both
    expect shown(boss, "from_m=30") == "30-50 (2.000, 0.000), 50-100 (5.600, 0.490)"
    expect shown(boss, "to_m=70") == "0-50 (1.400, 0.490), 50-70 (5.000, 0.000)"
    expect shown(boss, "from_m=30&to_m=70") == both

    _ = scene.sections_after(boss, `{"min_difference":3.601}`, 1)
    expect shown(boss, "from_m=30") == both and shown(boss, "to_m=70") == both

    // A neighbor that's outside the part doesn't count, and nor does one across a break.
    expect shown(boss, "from_m=30&to_m=50") == "30-50 (2.000, 0.000)"
    _ = scene.sections_after(boss, `{"breaks_m":[50]}`, 1)
    expect shown(boss, "from_m=30&to_m=70") == "30-50 (2.000, 0.000), 50-70 (5.000, 0.000)"
  })
}

test "the last 300 m of a long section have figures of their own" {
  with_server(() => {
    (boss, _) = set_up_survey(json.encode(List.filled(9_990, 1) + List.filled(10, 9)))
    _ = scene.sections_after(boss, `{"min_section_m":500}`, 1)
    expect shown_inside(boss, "from_m=99700") == ["0-100000 (1.008, 0.253) [300, 3.667, 3.771]"]
  })
}

// These two are the examples in README.md's limits.
test "a short part finds a patch that has vanished into a long section" {
  with_server(() => {
    readings = List.filled(5_000, 2) + List.filled(49, 12) + List.filled(4_951, 2)
    (boss, _) = set_up_survey(json.encode(readings))
    _ = scene.sections_after(boss, `{"min_section_m":500}`, 1)
    expect shown_inside(boss, "from_m=50000&to_m=50490")
      == ["50000-100000 (2.098, 0.985) [490, 12.000, 0.000]"]
  })
}

test "a short part finds a false reading that hides a step" {
  with_server(() => {
    var readings = List.filled(500, 1.5) + List.filled(500, 5.0)
    readings[200] = 9_999.0
    (boss, _) = set_up_survey(json.encode(readings))
    _ = scene.sections_after(boss, `{"min_section_m":500}`, 1)
    expect shown_inside(boss, "from_m=2000&to_m=2010")
      == ["2000-10000 (16.184, 353.171) [10, 9999.000, 0.000]"]
  })
}

test "a row that's too short to trim says how much of it is in the part" {
  with_server(() => {
    (boss, _) = set_up_survey()
    expect shown_inside(boss, "to_m=30") == ["0-30 (1.000, 0.000) [30, 1.000, 0.000]"]
    expect shown_inside(boss, "from_m=30") == [
      "0-40 (1.250, 0.433) [10, 2.000, 0.000]",
      "40-80 (6.000, 0.707) [40, 6.000, 0.707]",
      "80-120 (1.750, 0.433) [40, 1.750, 0.433]",
    ]

    _ = scene.sections_after(boss, `{"breaks_m":[10]}`, 1)
    expect shown_inside(boss, "to_m=10") == ["0-40 (1.250, 0.433) [10, 1.000, 0.000]"]
  })
}

test "a row that's too like its neighbor to trim says how much of it is in the part" {
  with_server(() => {
    (boss, _) = set_up_survey("[1, 1, 2, 2, 8, 8, 9, 9]")
    _ = scene.sections_after(boss, `{"min_difference":7}`, 1)
    expect shown_inside(boss, "from_m=20")
      == ["0-40 (1.500, 0.500) [20, 2.000, 0.000]", "40-80 (8.500, 0.500) [40, 8.500, 0.500]"]
  })
}

test "the inside figures come just when from_m or to_m is sent, whatever road that leaves" {
  with_server(() => {
    (boss, _) = set_up_survey()
    for query in ["from_m=0", "to_m=120", "from_m=0&to_m=500"] {
      expect shown_inside(boss, query) == [
        "0-40 (1.250, 0.433) [40, 1.250, 0.433]",
        "40-80 (6.000, 0.707) [40, 6.000, 0.707]",
        "80-120 (1.750, 0.433) [40, 1.750, 0.433]",
      ]
    }

    expect shown_inside(boss, "from_m=120") == []
    expect boss.get("/surveys/1/sections?limit=1").json_at("items")
      == `[{"start_m":0,"end_m":40,"mean":1.250,"std_dev":0.433}]`
    expect not boss.get("/surveys/1/sections.csv").contains("inside")
  })
}

test "a part may reach the end of a survey that begins at the last station" {
  with_server(() => {
    (boss, _) = set_up_survey(start_m: 100_000_000)
    expect shown(boss, "from_m=100000050")
      == "100000050-100000080 (6.333, 0.471), 100000080-100000120 (1.750, 0.433)"
    expect shown(boss, "from_m=100000100&to_m=102000000") == "100000100-100000120 (2.000, 0.000)"
  })
}

test "a part may lie outside the survey" {
  with_server(() => {
    (boss, _) = set_up_survey(start_m: 1_000)
    expect shown(boss, "from_m=0&to_m=1060") == "1000-1040 (1.250, 0.433), 1040-1060 (6.000, 1.000)"
    expect shown(boss, "to_m=102000000") == shown(boss, "")
    for query in ["from_m=1120", "to_m=1000", "to_m=0", "from_m=102000000", "from_m=0&to_m=10"] {
      expect shown(boss, query) == ""
    }
  })
}

test "a part's ends are multiples of 10, in range and in order" {
  with_server(() => {
    (boss, truck) = set_up_survey()
    expect boss.get("/surveys/1/sections?from_m=80&to_m=40").text_at("error")
      == "it must have a from_m that's less than its to_m"

    unfinished = scene.try_begin(truck, 1).int_at("id")
    for name in ["sections", "sections.csv"] {
      for query in [
        "from_m=45", "from_m=-10", "to_m=102000010", "to_m=x", "from_m=40&to_m=40",
        "from_m=80&to_m=40", "to_m=45", "from_m=102000010", "from_m=", "to_m=", "to_m=40.5",
        "to_m=100000000000000000000", "from_m=500&to_m=400",
      ] {
        for id in [1, unfinished, 9] {
          expect boss.get("/surveys/{id}/{name}?{query}").status() == 400
        }
      }

      waiting = boss.get("/surveys/{unfinished}/{name}?from_m=40")
      expect waiting.status() == 409 and waiting.text_at("code") == "not_sectioned"
      expect boss.get("/surveys/9/{name}?from_m=40").status() == 404

      refused = truck.get("/surveys/1/{name}?from_m=40")
      expect refused.status() == 401 and refused.body == truck.get("/surveys/1/{name}").body
    }
  })
}

test "a comparison takes no notice of a part" {
  with_server(() => {
    (boss, _) = set_up_survey()
    path = "/surveys/1/comparison/1"
    expect boss.get("{path}?from_m=50&to_m=x").body == boss.get(path).body
  })
}

test "a next from a part works only on the same road, and under the same settings" {
  with_server(() => {
    (boss, truck) = set_up_survey("[1, 1, 5, 5, 1, 1, 5, 5]")
    _ = await_sections(boss, upload(truck, "[1, 1, 5, 5, 1, 1, 5, 5]"))

    // The paths on each line are of one list.
    lists: List<List<Text>> = [
      ["1/sections?", "1/sections?from_m=0&", "1/sections?to_m=500&"],
      ["1/sections?from_m=20&", "1/sections?from_m=20&to_m=80&"],
      ["1/sections?from_m=30&"],
      ["1/sections?to_m=60&", "1/sections?from_m=0&to_m=60&"],
      ["1/sections?from_m=20&to_m=60&"],
      ["2/sections?from_m=20&"],
      ["1/comparison/1?from_m=20&"],
    ]
    paths = lists.flat_map(list => list)
    for list in lists {
      next = boss.get("/surveys/{list[0]}limit=1").text_at("next")
      for path in paths {
        expect boss.get("/surveys/{path}after={next}").status()
          == if list.has(path) { 200 } else { 400 }
      }

      expect boss.get("/surveys/1/sections?from_m=500&after={next}").status() == 400
    }

    path = "/surveys/1/sections?from_m=20"
    second_page = "{path}&after={boss.get("{path}&limit=1").text_at("next")}"
    expect spans_in(boss.get(second_page)) == "40-60 60-80"
    _ = scene.sections_after(boss, `{"min_difference":1}`, 1)
    expect boss.get(second_page).text_at("code") == "sections_changed"
  })
}

test "the whole list and a part that has all of it share a next, and each keeps its own fields" {
  with_server(() => {
    (boss, _) = set_up_survey()
    path = "/surveys/1/sections"
    from_whole = boss.get("{path}?limit=1").text_at("next")
    expect boss.get("{path}?from_m=0&limit=1&after={from_whole}").json_at("items")
      == `[{"start_m":40,"end_m":80,"mean":6.000,"std_dev":0.707,`
        + `"inside_m":40,"inside_mean":6.000,"inside_std_dev":0.707}]`

    from_part = boss.get("{path}?from_m=0&limit=2").text_at("next")
    expect boss.get("{path}?after={from_part}").json_at("items")
      == `[{"start_m":80,"end_m":120,"mean":1.750,"std_dev":0.433}]`
  })
}

// A survey with its route's settings and its saved sections.
data Road { start_m: Int, readings: List<Roughness>, settings: Settings, saved: List<Section> }

fn Road.set_up(start_m: Int, readings: [Roughness], settings: Settings) -> (TestClient, Road) {
  (boss, _) = set_up_survey(json.encode(readings), start_m)
  _ = scene.sections_after(boss, json.encode(settings), 1)
  (boss, Road { start_m, readings, settings, saved: read_whole(boss) })
}

// In slow words, the row for these places, each of which has a reading.
fn Road.measure(self, places: [Int]) -> Section {
  levels = places.map(at_m => @readings[(at_m - @start_m) / 10].units)
  (count, total) = (levels.size, levels.sum())
  scaled = levels.sum(level => (count * level - total).pow(2))
  var spread = 0
  while (2 * spread + 1).pow(2) * count.pow(3) <= 4 * scaled { spread += 1 }

  Section {
    start_m: places[0],
    end_m: places[count - 1] + 10,
    mean: Measure.units((2 * total + count) / (2 * count)),
    std_dev: Measure.units(spread),
  }
}

fn places_of(row: Section) -> List<Int> {
  List.filled_by((row.end_m - row.start_m) / 10, at => row.start_m + 10 * at)
}

// The rules 2 and 3 of NOTES.md.
fn Road.allows(self, rows: [Section]) -> Bool {
  for at, row in rows {
    if row.end_m - row.start_m < @settings.min_section_m <= 10 * @readings.size { return false }
    if at == 0 or @settings.breaks_m.any(break_m => break_m == row.start_m) { continue }
    if (row.mean - rows[at - 1].mean).abs() < @settings.min_difference { return false }
  }

  true
}

fn Road.check(self, engineer: TestClient, from_m: Int, to_m: Int, limit: Int) {
  var trimmed = List<Section>(), whole = List<Section>()
  for section in @saved {
    places = places_of(section).filter(at_m => from_m <= at_m < to_m)
    if places.is_empty() { continue }
    trimmed.push(@measure(places))
    whole.push(section)
  }

  received = read_part(engineer, "from_m={from_m}&to_m={to_m}", limit)
  rows = received.map(row => row.section.value)
  expect @allows(rows) and rows.size == trimmed.size
  if @allows(trimmed) { expect rows == trimmed }
  for at, row in rows {
    expect row == trimmed[at] or row == whole[at]
    expect row == @measure(places_of(row))
  }

  // With a row between them, one end's trouble doesn't reach the other.
  if rows.size >= 3 {
    for at in [0, rows.size - 1] {
      alone = whole[..at] + [trimmed[at]] + whole[at + 1..]
      expect rows[at] == if @allows(alone) { trimmed[at] } else { whole[at] }
    }
  }

  var surveyed_m = 0
  for at_m in max(from_m, @start_m)..min(to_m, @start_m + 10 * @readings.size) by 10 {
    expect rows.count(row => row.start_m <= at_m < row.end_m) == 1
    surveyed_m += 10
  }

  // Whether a row is trimmed or whole, its inside figures are of just the road that was asked for.
  expect received.sum(row => row.inside_m) == surveyed_m
  for row in received {
    places = places_of(row.section.value).filter(at_m => from_m <= at_m < to_m)
    inside = @measure(places)
    expect (row.inside_m, row.inside_mean, row.inside_std_dev)
      == (10 * places.size, inside.mean, inside.std_dev)
  }
}

test "a part may begin and end anywhere about a survey's sections" {
  set_time_limit(5m)
  settings = each(
    Settings { min_section_m: 10 },
    Settings { min_section_m: 25 },
    Settings { min_section_m: 10, min_difference: 3 },
    Settings { min_section_m: 20, min_difference: 3, breaks_m: [100] },
    Settings { min_section_m: 500 },
  )
  with_server(() => {
    (boss, survey) = Road.set_up(20, [0, 0.5, 2, 3, 4, 5.001, 7, 6, 5, 2, 1.25, 0], settings)
    for from_m in 10..150 by 10 {
      for to_m in from_m + 10..=150 by 10 { survey.check(boss, from_m, to_m, 1 + to_m % 3) }
    }

    expect read_whole(boss) == survey.saved
  })
}

type Level = Int where 0 <= it <= 9
type Levels = List<Level> where 1 <= it.size <= 24
type Minimum = Int where 1 <= it <= 45

test "any survey's parts, in pages of any size, agree with a slow model" (
  start_m: units.Station,
  levels: Levels,
  min_section_m: Minimum,
  least: Level,
  seed: u64,
) {
  set_time_limit(5m)
  var rng = random.new(seed)
  breaks_m: Breaks = [units.Station(min(start_m + 10 * rng.below(30), 100_000_000))]
  settings = Settings { min_section_m, min_difference: Measure.units(least), breaks_m }
  with_server(() => {
    (boss, survey) =
      Road.set_up(start_m, levels.map(level => Roughness(Measure.units(level))), settings)
    for _ in 0..8 {
      from_m = max(start_m - 10, 0) + 10 * rng.below(levels.size + 2)
      survey.check(boss, from_m, from_m + 10 + 10 * rng.below(levels.size), 1 + rng.below(4))
    }
  })
}

test "engineers who read a part as the minimum changes each get one set of rows" {
  set_time_limit(5m)
  with_server(() => {
    (boss, _) = set_up_survey("[1, 1, 5, 5, 5, 1, 1, 1]")
    (list, sheet, changed) = simulate(
      only: [],
      () => tasks.all(
        () => boss.get("/surveys/1/sections?from_m=30"),
        () => boss.get("/surveys/1/sections.csv?from_m=30"),
        () => scene.try_set_minimum(boss, 30),
      ),
    )

    // Before the change 20-50 is trimmed, and after it 0-50 is shown whole.
    expect changed.status() == 200
    expect list.contains("not_sectioned") or spans_in(list) is "30-50 50-80" | "0-50 50-80"
    if not sheet.contains("not_sectioned") {
      expect csv.rows(sheet.body, ',')[1..].map(cells => cells[2]).join(" ") is "30 50" | "0 50"
    }
  })
}
