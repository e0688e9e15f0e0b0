// What the scenes share. A scene runs the real server beside an empty database, on a simulated
// network and clock.
import csv
import json { Json }
import sql
import server/db { Schema }
import server/scenarios { Reply, TestClient, anonymous, as_user, becomes_true }
import server/test_db
import ./database
import ./main as server
import ./sections { Section }

pub const admin_password: Str = "the admin's password for tests"

pub fn with_server(scene: fn()) { with_first_admin("admin", scene) }

pub fn with_first_admin(name: Str, scene: fn()) {
  test_db.run(server.main, database.Migrations.steps, settings: admin_settings(name), scene)
}

// Each is named for the first migration that it lacked. New steps go at the end, so these counts
// never change.
pub table OlderBuild       | step_count: Int {
  before_reading_is_kept   | 14
  before_create_admin_role | 22
  before_restore_ends_keys | 33
}

// The server starts on a database that the older build made, and that has these rows.
pub fn with_older_database(build: OlderBuild, rows: [Sql], admin_name: Str = "admin", scene: fn()) {
  steps = database.Migrations.steps[..build.step_count]
  test_db.run(server.main, steps, settings: admin_settings(admin_name), inserts: rows, scene)
}

// Stops the server if it's running, and starts it.
pub fn start_with(admin_name: Str) { scenarios.start(admin_settings(admin_name)) }

fn admin_settings(name: Str) -> List<Text> {
  ["ADMIN_NAME={name}", "ADMIN_PASSWORD={admin_password}"]
}

pub fn try_log_in(name: Str, password: Str) -> Reply {
  anonymous().post("/login", json.object().put("name", name).put("password", password).finish())
}

pub fn admin() -> TestClient { log_in_admin("admin").0 }

// Returns their id too.
pub fn log_in_admin(name: Str) -> (TestClient, Text) {
  login = try_log_in(name, admin_password)
  (as_user(name).with_login(login), login.text_at("id"))
}

pub fn try_add_route(engineer: TestClient, name: Str, min_section_m: Int) -> Reply {
  engineer.post(
    "/routes",
    json.object().put("name", name).put("min_section_m", min_section_m).finish(),
  )
}

pub fn try_add_engineer(boss: TestClient, name: Str) -> Reply {
  body = json.object().put("name", name).put("password", "{name}'s first password")
  boss.post("/engineers", body.finish())
}

pub fn add_engineer(name: Str, boss: TestClient? = none) -> TestClient {
  expect try_add_engineer(boss else admin(), name).status() == 201
  as_user(name).with_login(try_log_in(name, "{name}'s first password"))
}

pub fn try_remove(caller: TestClient, id: Str) -> Reply { caller.delete("/engineers/{id}") }

// The engineers and admins, in the order that they were added.
pub fn names(boss: TestClient) -> List<Text> {
  listed = boss.get("/engineers")
  List.filled_by(listed.int_at("items.size"), at => listed.text_at("items.{at}.name"))
}

pub fn try_new_key(caller: TestClient, truck_id: Int, password: Str = admin_password) -> Reply {
  caller.post("/trucks/{truck_id}/key", json.object().put("password", password).finish())
}

pub fn with_key(name: Str, issued: Reply) -> TestClient {
  as_user(name).with_header("authorization", "Bearer {issued.text_at("key")}")
}

pub fn add_truck(boss: TestClient, name: Str) -> TestClient {
  id = boss.post("/trucks", json.object().put("name", name).finish()).int_at("id")
  with_key(name, try_new_key(boss, id))
}

pub fn try_begin(
  truck: TestClient,
  route_id: Int,
  start_m: Int = 0,
  day: Str = "2027-03-01",
) -> Reply {
  body = json.object().put("route_id", route_id).put("surveyed_on", day).put("start_m", start_m)
  truck.post("/uploads", body.finish())
}

// The readings are a JSON list.
pub fn try_send(truck: TestClient, id: Int, from_m: Int, readings: Str) -> Reply {
  truck.post("/uploads/{id}/readings", "\{\"from_m\":{from_m},\"readings\":{readings}}")
}

// A new server's admin, and a truck. They have route 1, whose minimum length is 20 m.
pub fn set_up() -> (TestClient, TestClient) {
  boss = admin()
  expect try_add_route(boss, "A1", 20).int_at("id") == 1
  (boss, add_truck(boss, "north"))
}

pub fn try_complete(truck: TestClient, id: Int, end_m: Int) -> Reply {
  truck.post("/uploads/{id}/complete", json.object().put("end_m", end_m).finish())
}

// Uploads a whole survey, and returns its id.
pub fn upload(
  truck: TestClient,
  readings: Str,
  route_id: Int = 1,
  start_m: Int = 0,
  day: Str = "2027-03-01",
) -> Int {
  id = try_begin(truck, route_id, start_m, day).int_at("id")
  expect try_complete(truck, id, try_send(truck, id, start_m, readings).int_at("end_m")).status()
    == 200
  id
}

pub fn await_sections(engineer: TestClient, id: Int) -> Reply {
  expect becomes_true(5m, () => engineer.get("/surveys/{id}").text_at("status") == "sectioned")
  engineer.get("/surveys/{id}/sections")
}

// Waits for a survey's sections, and returns them as in "0-20 20-50".
pub fn spans(engineer: TestClient, id: Int) -> Text { spans_in(await_sections(engineer, id)) }

pub fn spans_in(page: Reply) -> Text {
  List
    .filled_by(page.int_at("items.size"), at => {
      "{page.int_at("items.{at}.start_m")}-{page.int_at("items.{at}.end_m")}"
    })
    .join(" ")
}

// Writes a section as "start-end (mean, standard deviation)".
pub fn describe(row: Section) -> Text { "{row.start_m}-{row.end_m} ({row.mean}, {row.std_dev})" }

// Describes each of a page's sections.
pub fn describe_page(page: Reply) -> List<Text> {
  rows = json.decode<List<Section>>(page.json_at("items"))
  expect page.json_at("items") == json.encode(rows)  // so each figure was sent with three places
  rows.map(describe)
}

// A sheet's rows, each with a bar between its cells.
pub fn sheet_lines(sheet: Reply) -> List<Text> {
  csv.rows(sheet.body, ',').map(cells => cells.join("|"))
}

data Listed<T> { items: List<T>, next: Text? }
Listed<T: Json> is Json

// Follows a list to its end. Only its last page may be short.
pub fn read_pages<T: Json + Owned + Copy>(engineer: TestClient, path: Str, limit: Int) -> List<T> {
  first_page = if path.has('?') { "{path}&limit={limit}" } else { "{path}?limit={limit}" }
  var items = List<T>(), after = ""
  loop {
    page = json.decode<Listed<T>>(engineer.get("{first_page}&after={after}").body)
    expect page.items.size == limit or (page.items.size < limit and page.next is none)
    items.extend(page.items)
    after = page.next else return items
  }
}

pub fn try_set_minimum(engineer: TestClient, min_section_m: Int) -> Reply {
  engineer.patch("/routes/1", json.object().put("min_section_m", min_section_m).finish())
}

// Changes route 1's settings, and then waits for a survey's sections.
pub fn sections_after(engineer: TestClient, changes: Str, id: Int) -> Reply {
  expect engineer.patch("/routes/1", changes).status() == 200
  await_sections(engineer, id)
}
