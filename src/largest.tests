// Reads of the largest surveys. A scene counts a request's work, so one that's over its CPU limit
// fails every time here, and not just on a slow day. test/largest.py tries the real time.
import json
import keys { FakeKeys }
import tasks
import server/scenarios { TestClient, checkpoint }
import ./scene { with_server }

with scenarios, Keys, KeyChecks = FakeKeys.with_keys([("DATABASE_URL", "".bytes)])

// Survey 1 then has 200,000 readings, which go low, low + 1, low, and a section for each.
fn set_up_zigzag(start_m: Int, low: Int) -> TestClient {
  (boss, truck) = scene.set_up()
  _ = scene.try_set_minimum(boss, 10)
  _ = scene.try_begin(truck, 1, start_m)
  batch = json.encode(List.filled_by(10_000, at => low + at % 2))
  for along_m in 0..2_000_000 by 100_000 { _ = scene.try_send(truck, 1, start_m + along_m, batch) }
  _ = scene.try_complete(truck, 1, start_m + 2_000_000)
  _ = scene.await_sections(boss, 1)
  boss
}

// Returns how many rows a sheet has, and the first of them.
fn download(engineer: TestClient, query: Str) -> (Int, Text) {
  sheet = engineer.get("/surveys/1/sections.csv?{query}")
  expect sheet.status() == 200
  lines = sheet.body.lines()
  (lines.size - 1, lines[1].replace("\"", ""))
}

test "a sheet of 200,000 sections is within the CPU limit" {
  set_time_limit(5m)
  with_server(() => {
    boss = set_up_zigzag(0, 1)
    since = checkpoint()
    expect download(boss, "") == (200_000, "1,2027-03-01,0,10,10,1.000,0.000")
    expect download(boss, "from_m=10")
      == (199_999, "1,2027-03-01,10,20,10,2.000,0.000,10,2.000,0.000")
    expect not since.was_logged("CPU")
  })
}

// Two engineers at once ask for each kind of read, of the whole survey and of a part.
fn read_in_every_way(engineer: TestClient, part: Str) {
  since = checkpoint()
  for path in [
    "sections",
    "sections?{part}",
    "sections.csv",
    "sections.csv?{part}",
    "comparison/1",
  ] {
    expect tasks.map_index(2, _ => engineer.get("/surveys/1/{path}").status()) == [200, 200]
    expect not since.was_logged("CPU")
  }
}

// The last station and the highest readings give the widest rows. The first settings give the most
// rows, and the second two rows, both of whose readings have to be read for each end of the part.
test "each read of the largest survey is within the CPU limit, however it's sectioned" {
  set_time_limit(5m)
  settings = each(`{"min_section_m":10}`, `{"min_section_m":999000,"breaks_m":[100000000]}`)
  with_server(() => {
    boss = set_up_zigzag(99_000_000, 9_999)
    _ = scene.sections_after(boss, settings, 1)
    read_in_every_way(boss, "from_m=99000010&to_m=100999990")
  })
}
