// In a scene a statement takes no time, so these tests make a write slow by holding it part-way.
import keys { FakeKeys }
import tasks
import server/scenarios { TestClient, wait }
import server/test_db
import ./scene { spans, try_begin, try_complete, try_send, try_set_minimum, upload, with_server }
import ./scene_db

with scenarios, Keys, KeyChecks = FakeKeys.with_keys([("DATABASE_URL", "".bytes)])

type Write = begin | send | complete | set_minimum | save_sections

const road: Str = "[1, 1, 5, 5, 5, 1, 1, 1]"

table spans_under(min_m: Int) -> Str {
  20   => "0-20 20-50 50-80"
  30   => "0-50 50-80"
  else => "0-80"
}

// A truck with a survey that's ready to be completed, and an engineer with a minimum to try.
data Crew { truck: TestClient, survey_id: Int, engineer: TestClient, min_m: Int }

fn Crew.new(truck: TestClient, engineer: TestClient, min_m: Int) -> Crew {
  survey_id = try_begin(truck, 1).int_at("id")
  _ = try_send(truck, survey_id, 0, road)
  Crew { truck, survey_id, engineer, min_m }
}

// The job saves a survey's sections by itself, once the survey is complete.
fn Crew.ask_for(self, write: Write) {
  expect match write {
    :begin => try_begin(@truck, 1).status() == 201
    :send => try_send(@truck, @survey_id, 80, "[1]").status() == 200
    :complete | :save_sections => try_complete(@truck, @survey_id, 80).status() == 200
    :set_minimum => try_set_minimum(@engineer, @min_m).status() == 200
  }
}

// From now on, each write to one of truck 1's surveys adds a numbered row to the table `tally`. So
// locking that holds the write, and one that's rolled back leaves a gap in the numbers.
fn start_tally() {
  scene_db.execute("create table tally (id bigserial)")
  scene_db.execute("""
    create function add_to_tally() returns trigger language plpgsql
    as 'begin insert into tally default values; return null; end'
    """)
  scene_db.execute("""
    create trigger add_to_tally after insert or update on survey
    for each row when (new.truck_id = 1) execute function add_to_tally()
    """)
}

// A write that has to begin again whenever another gets in first may never end, if it's a long one.
test "a slow write isn't undone by another, holds up no other truck, and leaves the right sections" {
  set_time_limit(5m)
  slow = each(Write.all)
  other = each(Write.begin, Write.send, Write.complete, Write.set_minimum)
  with_server(() => {
    (boss, truck) = scene.set_up()
    var completed: List<Int> = [upload(truck, road)]
    _ = scene.await_sections(boss, completed[0])
    (north, south) = (Crew(truck, boss, 30), Crew(scene.add_truck(boss, "south"), boss, 40))
    start_tally()

    if slow == :save_sections { north.ask_for(slow) }
    (_, _, _) = tasks.all(
      () => scene_db.hold("lock table tally", 2.9s),
      () => {
        wait(100ms)
        if slow != :save_sections { north.ask_for(slow) }
      },
      () => {
        wait(1.2s)
        expect scene_db.is_held("tally")
        south.ask_for(other)
        expect scene_db.is_held("tally") or other == :set_minimum
      },
    )

    if slow is :complete | :save_sections { completed.push(north.survey_id) }
    if other == :complete { completed.push(south.survey_id) }
    min_m = if other == :set_minimum { 40 } else if slow == :set_minimum { 30 } else { 20 }
    expect boss.get("/routes/1").int_at("min_section_m") == min_m
    for id in completed { expect spans(boss, id) == spans_under(min_m) }
    expect test_db.rows("select max(id) - count(*) from tally") == [[some("0")]]
  })
}
