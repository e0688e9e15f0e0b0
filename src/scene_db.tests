// Statements that a test sends to the scene's database itself, as another program would.
//
// These take statements and not a closure, which wouldn't see the `with` that opens the database.
import sql { Statement }
import server/db
import server/scenarios { wait }
import server/test_db

// Runs them in one transaction, which then keeps its locks for as long as `held`. That has to be
// under the 3 s that a transaction may be idle. Returns how many rows each wrote.
pub fn transact(statements: [Statement], held: Duration = 0s) -> List<Int> {
  with db.Pool = db.new_pool(), db.Db = test_db.of_scene() {
    db.transaction_no_retry(tx => {
      // Unlike `execute`, this fails at once, so there's no waiting without the locks.
      counts = statements.map(statement => tx.execute_and_count(statement))
      if held > 0s { wait(held) }
      counts
    })
  }
}

pub fn execute(take statement: Statement) { _ = transact([statement]) }

// The others here are serializable.
pub fn execute_read_committed(statement: Statement) {
  with db.Pool = db.new_pool(), db.Db = test_db.of_scene() {
    db.read_committed(tx => tx.execute(statement))
  }
}

// Takes a table's lock, and keeps it for that long.
pub fn hold(take lock: Statement, span: Duration) { _ = transact([lock], held: span) }

// Whether something is waiting for the table's lock.
pub fn is_held(table_name: Str) -> Bool {
  test_db.rows("select relation::regclass from pg_locks where not granted")
    .any(cells => cells[0] == table_name)
}
