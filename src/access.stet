// Who is calling, and which rows they may reach. A statement takes each table from one of these
// functions, so a handler can't forget whose the rows are.

import sql
import server/auth
import server/http { SignedIn, Staff }
import server/members_sql
import server/row_ids
import server/tables

// ## Callers

pub const accounts = members_sql.Accounts {}

// Everyone who logs in with a password is an engineer, and an admin is one with this role.
pub const admin_role = 1

pub type Engineer = SignedIn<Text>
pub type Admin = Staff<Text>

pub fn sign_in(request: http.SignInRequest) -> auth.SignIn<Text> {
  members_sql.identify_caller(request, accounts)
}

// ## Tables
// The service belongs to one agency, whose engineers share all of its roads.

pub type Routes {}
Routes is tables.Shared { name = "route" }

pub Routes is row_ids.Table {
  Key = Int
  fn column() -> row_ids.Column { Routes.whole().ids_in("id") }
}

pub fn routes(_: Engineer) -> sql.Writable<Routes, sql.Everyone> { Routes.rows() }
