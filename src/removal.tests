// What becomes of the requests that are on their way when their admin is removed.
import keys { FakeKeys }
import tasks
import server/db
import server/scenarios { wait }
import server/test_db
import ./scene { log_in_admin, start_with, try_remove, with_first_admin }

with scenarios, Keys, KeyChecks = FakeKeys.with_keys([("DATABASE_URL", "".bytes)])

// Each write below has to pass a gate, which is a table that the test can lock. Removing an admin
// doesn't.
fn add_gate() {
  with db.Pool = db.new_pool(), db.Db = test_db.of_scene() {
    _ = db.execute("create table gate ()")
    _ = db.execute("""
      create function pass_gate() returns trigger language plpgsql
      as 'begin lock table gate in share mode; return null; end'
      """)
    _ = db.execute("""
      create trigger pass_gate after insert on st_member for each row execute function pass_gate()
      """)
  }
}

fn close_gate(span: Duration) {
  with db.Pool = db.new_pool(), db.Db = test_db.of_scene() {
    db.transaction_no_retry(tx => {
      tx.execute("lock table gate")
      _ = tx.one<Int>("select 1")
      wait(span)
    })
  }
}

fn is_held() -> Bool {
  not test_db.rows("select 1 from pg_locks where relation = 'gate'::regclass and not granted")
    .is_empty()
}

test "an admin who is removed while they're adding an engineer adds nobody" {
  with_first_admin("ann", () => {
    start_with("bob")
    (ann, ann_id) = log_in_admin("ann")
    (bob, _) = log_in_admin("bob")
    add_gate()
    (_, reply, _) = tasks.all(
      () => close_gate(2s),
      () => {
        wait(500ms)
        scene.try_add_engineer(ann, "mal")
      },
      () => {
        wait(1s)
        expect is_held() and try_remove(bob, ann_id).status() == 204
        expect scene.names(bob) == ["bob"]
      },
    )
    expect scene.names(bob) == ["bob"]
    expect reply.status() == 401
  })
}
