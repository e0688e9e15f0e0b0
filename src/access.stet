// Who is calling, and which rows they may reach. A statement takes each table from one of these
// functions, so a handler can't forget whose the rows are.

import sql
import server/api_keys_sql
import server/auth
import server/db { Tx }
import server/http { SignedIn }
import server/members_sql
import server/row_ids
import server/tables
import server/verbs

// ## Callers

pub const accounts = members_sql.Accounts {}

// Everyone who logs in with a password is an engineer, and an admin has at least this role.
pub const admin_role = 1

pub type Engineer = SignedIn<Text>
pub type Admin = verbs.HasRole<Text, admin_role>

pub fn sign_in(request: http.SignInRequest) -> auth.SignIn<Text> {
  by_session = members_sql.identify_caller(request, accounts)
  if by_session is not :unknown { return by_session }
  api_keys_sql.by_api_key(request.bearer(), members_sql.account_of)
}

// A truck's key works only on routes with these options, and an engineer's session only elsewhere.
pub const for_trucks = http.Options { caller_kinds: ["device"] }

pub type Device = SignedIn<Text>

// The truck whose key a request has. Only this module makes one.
pub type Truck { pub readonly id: Int }

pub fn find_truck(device: Device) -> Truck { truck_named(api_keys_sql.device_of(device)) }

// Revoking the key waits for this transaction, so nothing is saved under a key that has ended.
pub fn lock_truck(edit tx: Tx, device: Device) -> Truck {
  truck_named(api_keys_sql.lock_device(edit tx, device))
}

fn truck_named(device_id: Str) -> Truck {
  Truck { id: device_id.to_int() else panic("a device's id is its truck's") }
}

// ## Tables
// The service belongs to one agency, whose engineers share all of its roads.

pub type Routes {}
Routes is tables.Shared { name = "route" }

pub Routes is row_ids.Table {
  Key = Int
  fn column() -> row_ids.Column { Routes.whole().ids_in("id") }
}

pub fn routes(_: Engineer) -> sql.Writable<Routes, sql.Everyone> { Routes.rows() }
pub fn routes_for_truck(_: Truck) -> sql.Rows<Routes> { Routes.rows().read_only() }

pub type Trucks {}
Trucks is tables.Shared { name = "truck" }

pub Trucks is row_ids.Table {
  Key = Int
  fn column() -> row_ids.Column { Trucks.whole().ids_in("id") }
}

pub fn trucks(_: Engineer) -> sql.Rows<Trucks> { Trucks.rows().read_only() }
pub fn trucks_for_admin(_: Admin) -> sql.Writable<Trucks, sql.Everyone> { Trucks.rows() }

pub type Additions {}
Additions is tables.Shared { name = "addition" }

pub fn additions(_: Admin) -> sql.Writable<Additions, sql.Everyone> { Additions.rows() }

pub type Surveys {}

Surveys is tables.Shared {
  name = "survey"
  fixed = ["route_id", "truck_id", "start_m"]
}

pub fn own_surveys(truck: Truck) -> sql.Writable<Surveys, sql.Everyone> {
  Surveys.rows().restrict_to("truck_id = {truck.id}")
}

pub type Readings {}

Readings is tables.OfParent {
  Parent = Surveys
  name = "reading"
  parent_column = "survey_id"
}

pub fn own_readings(truck: Truck) -> sql.Writable<Readings, sql.Children> {
  Readings.under(own_surveys(truck).as_parents()).writable()
}

pub type Sections {}

Sections is tables.OfParent {
  Parent = Surveys
  name = "section"
  parent_column = "survey_id"
}

pub fn surveys(_: Engineer) -> sql.Rows<Surveys> { Surveys.rows().read_only() }

pub fn readings(_: Engineer) -> sql.Rows<Readings> {
  Readings.under(Surveys.rows().as_parents()).readable()
}

pub fn sections(_: Engineer) -> sql.Rows<Sections> {
  Sections.under(Surveys.rows().as_parents()).readable()
}

// ## For the sectioning job
// It has no caller. package.stet lets only sectioning.stet call these.

pub fn routes_for_job() -> sql.Rows<Routes> { Routes.rows().read_only() }
pub fn surveys_for_job() -> sql.Writable<Surveys, sql.Everyone> { Surveys.rows() }

// This lock doesn't keep trucks from adding surveys to the route, as `for update` would.
pub fn lock_route_for_job(edit tx: Tx, id: Int) {
  _ = tx.one<Int>("select id from {Routes.rows()} where id = {id} for no key update")
}

pub fn readings_for_job() -> sql.Rows<Readings> {
  Readings.under(Surveys.rows().as_parents()).readable()
}

pub fn sections_for_job() -> sql.Writable<Sections, sql.Children> {
  Sections.under(Surveys.rows().as_parents()).writable()
}
