// What's added to the library's table of engineers and admins, `st_member`. That includes the table
// `addition`, whose columns are as it was created.
import server/db
import server/db_rules

// Each new admin's role. The admins from before this step all have the role 1.
pub const create_admin_role =
  db.step("create_admin_role", "create sequence admin_role start 2").ignorable()

pub const later_admin_stays = db_rules.on_delete(
  "later_admin_stays",
  "st_member",
  "old.role = 0 or exists (select 1 from st_member where role > old.role)",
).ignorable()

// Which admin added which engineer. It's here for its foreign key, which lets only an admin who
// hasn't been removed add one.
pub const create_addition = db.step(
  "create_addition",
  """
    create table addition (
      admin_id text not null references st_member on delete cascade,
      engineer_id text primary key references st_member on delete cascade)
    """,
).ignorable()
