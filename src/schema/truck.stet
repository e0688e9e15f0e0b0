// The table `truck`, whose columns are as it was created. The library keeps its keys in `st_key`.
import server/db

pub const create_truck = db.step(
  "create_truck",
  "create table truck (id bigserial primary key, name text not null unique)",
)

// A backup can't say which keys were revoked or replaced later, so a restore ends them all.
pub const restore_ends_keys = db.clear_in_copies("delete from st_key")
