// The tables, and the rules that the database itself keeps.
import server/api_keys_sql
import server/db
import server/idempotency_sql
import server/members_sql
import server/session_sql

pub type Migrations {}

// At startup the server runs any of these that it hasn't run before. To change a table, add a step
// at the end, and never edit one that has run.
pub Migrations is db.Schema {
  steps = [
    // Another app has another id, so neither starts on the other's database.
    db.app_id("76e8b3b8a1a0772b"),
    idempotency_sql.create_table,
    members_sql.create_table,
    session_sql.create_table,
    db.step(
      "create_route",
      """
        create table route (
          id bigserial primary key,
          name text not null unique,
          min_section_m bigint not null check (min_section_m >= 1))
        """,
    ),
    api_keys_sql.create_table,
    db.step(
      "create_truck",
      "create table truck (id bigserial primary key, name text not null unique)",
    ),
  ]
}
