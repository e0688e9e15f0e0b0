// Takes generated steps of two uploads on the server, and on a plain model that is written from
// NOTES.md.
import json
import keys { FakeKeys }
import server/scenarios { Reply, TestClient, kill, start }
import server/test_db
import ./route_settings { Settings }
import ./scene { set_up, try_begin, try_complete, try_send, with_server }
import ./sections
import ./units { Roughness }

with scenarios, Keys, KeyChecks = FakeKeys.with_keys([("DATABASE_URL", "".bytes)])

// Each truck begins one survey, which has the same place in the model's lists.
type Truck = north | south

// With only two levels, a batch that goes over old road often agrees about it.
type Level = smooth | rough
type MoreLevels = List<Level> where it.size <= 4
data Levels { first: Level, rest: MoreLevels }

// How many readings before the survey's end a request points. -1 is past the end.
type Back = Int where -1 <= it <= 2

type Step =
  | send(Truck, Back, Levels)
  | complete(Truck, Back)
  | meddle(Truck, Levels)  // It sends to the other truck's survey, and tries to complete that.
  | revoke(Truck)
  | new_key(Truck)
  | crash

type Steps = List<Step> where it.size <= 20

const start_m = 500

data Upload { readings: List<Roughness> = [], is_complete: Bool = false, has_key: Bool = true }

fn Upload.place(self, back: Back) -> Int { start_m + 10 * (@readings.size - back) }

// These two return the status or the code that the service should reply with.
fn Upload.send(edit self, back: Back, batch: [Roughness]) -> Str {
  if not @has_key { return "401" }
  if back < 0 or back > @readings.size { return "out_of_place" }
  var after = copy @readings
  for at, reading in batch {
    place = @readings.size - back + at
    if place == after.size { after.push(reading) }
    if after[place] != reading { return "readings_differ" }
  }

  if @is_complete and after != @readings { return "already_complete" }
  @readings = after
  "200"
}

fn Upload.complete(edit self, back: Back) -> Str {
  if not @has_key { return "401" }
  if @readings.is_empty() { return "no_readings" }
  if back != 0 { return "wrong_end" }
  @is_complete = true
  "200"
}

fn outcome(reply: Reply) -> Text {
  if reply.status() == 409 { reply.text_at("code") } else { "{reply.status()}" }
}

fn as_readings(levels: Levels) -> List<Roughness> {
  ([levels.first] + levels.rest).map(level => if level == :smooth {
    Roughness(1)
  } else {
    Roughness(5)
  })
}

fn stored(id: Int) -> List<Text> {
  test_db.rows("select survey_id, at_m || ':' || roughness from reading order by at_m")
    .filter(cells => cells[0] == "{id}")
    .map(cells => copy cells[1] else panic("no column is null"))
}

test "any steps keep just the readings that were accepted, and section each completed survey" (
  steps: Steps,
) {
  set_time_limit(5m)
  with_server(() => {
    (boss, north) = set_up()
    var trucks: List<TestClient> = [north, scene.add_truck(boss, "south")]
    var uploads: List<Upload> = [Upload {}, Upload {}]
    for truck in trucks { _ = try_begin(truck, 1, start_m) }

    for step in steps {
      match step {
        :send(who, back, levels) => {
          (at, batch) = (Int(who), as_readings(levels))
          reply = try_send(trucks[at], at + 1, uploads[at].place(back), json.encode(batch))
          expect outcome(reply) == uploads[at].send(back, batch)
        }
        :complete(who, back) => {
          at = Int(who)
          reply = try_complete(trucks[at], at + 1, uploads[at].place(back))
          expect outcome(reply) == uploads[at].complete(back)
        }
        :meddle(who, levels) => {
          (at, other) = (Int(who), 1 - Int(who))
          (end_m, batch) = (uploads[other].place(0), json.encode(as_readings(levels)))
          refused = if uploads[at].has_key { 404 } else { 401 }
          expect try_send(trucks[at], other + 1, end_m, batch).status() == refused
          expect try_complete(trucks[at], other + 1, end_m).status() == refused
        }
        :revoke(who) => {
          expect boss.delete("/trucks/{Int(who) + 1}/key").status() == 204
          uploads[Int(who)].has_key = false
        }
        :new_key(who) => {
          trucks[Int(who)] = scene.with_key(who.name, scene.try_new_key(boss, Int(who) + 1))
          uploads[Int(who)].has_key = true
        }
        :crash => {
          kill()
          start([])
        }
      }
    }

    for at, upload in uploads {
      expect stored(at + 1) == List.filled_by(upload.readings.size, place => {
        "{start_m + 10 * place}:{upload.readings[place]}"
      })

      survey = boss.get("/surveys/{at + 1}")
      expect survey.int_at("end_m") == upload.place(0)
      expect (survey.text_at("status") != "uploading") == upload.is_complete
      if upload.is_complete {
        expect scene.await_sections(boss, at + 1).json_at("items")
          == json.encode(sections.split(upload.readings, start_m, Settings { min_section_m: 20 }))
      }
    }
  })
}
