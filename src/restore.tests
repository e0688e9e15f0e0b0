// Which keys work after a restore. A backup here is of the keys alone, and test/restore.py takes a
// real one.
import keys { FakeKeys }
import server/scenarios { TestClient, kill, start }
import server/test_db
import ./scene { with_server }
import ./scene_db

with scenarios, Keys, KeyChecks = FakeKeys.with_keys([("DATABASE_URL", "".bytes)])

fn back_up() -> Text {
  copy test_db.rows("select coalesce(json_agg(st_key), '[]') from st_key")[0][0]
    else panic("it's never null")
}

// This leaves the server stopped.
fn restore(backup: Str) {
  kill()
  written = scene_db.transact([
    "delete from st_key",
    "insert into st_key select * from json_populate_recordset(null::st_key, {backup}::json)",
    "update st_origin set is_copy = true",
  ])
  expect written.last() == 1
}

type TruckId = Int where 1 <= it <= 2

type Step = new_key(TruckId) | revoke(TruckId) | back_up | restore(which: u8) | restart | crash
type Steps = List<Step> where it.size <= 12

data Issued { truck_id: Int, client: TestClient, has_ended: Bool = false }

test "a key works until it's revoked or replaced or there's a restore, and never again" (
  steps: Steps,
) {
  set_time_limit(5m)
  with_server(() => {
    var issued = List<Issued>()
    for truck_id in 1..=2 {
      issued.push(Issued { truck_id, client: scene.add_truck(scene.admin(), "truck {truck_id}") })
    }

    var backups: List<Text> = [back_up()]
    for step in steps {
      for edit key in issued {
        key.has_ended = key.has_ended or match step {
          :new_key(truck_id) | :revoke(truck_id) => truck_id == key.truck_id
          :restore(_) => true
          :back_up | :restart | :crash => false
        }
      }

      match step {
        :new_key(truck_id) => {
          client = scene.with_key("truck {truck_id}", scene.try_new_key(scene.admin(), truck_id))
          issued.push(Issued { truck_id, client })
        }
        :revoke(truck_id) => expect scene.admin().delete("/trucks/{truck_id}/key").status() == 204
        :back_up => backups.push(back_up())
        :restore(which) => restore(backups[which % backups.size])
        :restart => {}
        :crash => kill()
      }

      if step is :restore(_) | :restart | :crash { start([]) }
      for key in issued {
        expect key.client.get("/whoami").status() == if key.has_ended { 401 } else { 200 }
      }
    }
  })
}

test "whatever fails in the first start after a restore, a revoked key never works" {
  set_time_limit(5m)
  with_server(() => {
    (boss, north) = scene.set_up()
    backup = back_up()
    expect boss.delete("/trucks/1/key").status() == 204
    restore(backup)
    simulate(() => {
      start([])
      expect scene.try_begin(north, 1).end is not :status(201)
    })

    start([])
    expect scene.try_begin(north, 1).status() == 401
    expect test_db.rows("select id from survey") == []
  })
}
