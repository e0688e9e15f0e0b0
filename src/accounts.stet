// An admin adds and removes engineers, who log in with a name and a password. Whoever runs the
// server adds the admins.
import error
import json { Json }
import server/account { Password }
import server/db { Tx }
import server/http { Anyone, NoLimit, Request, Response }
import server/members { Member }
import server/members_sql
import server/row
import server/verbs { Verbs }
import ./access { Admin, Engineer, accounts }

pub fn add_routes(edit router: http.Router<Text>) {
  router.with(members.slow, group => {
    group.write("POST /login", log_in)
    group.write("POST /password", change_password)
    group.write("POST /engineers", add_engineer)
  })

  router.write("POST /logout", log_out)
  router.read("GET /engineers", list_engineers)
  router.change("DELETE /engineers/:id", remove_engineer)
}

// A new admin's role is higher than any before it, even if two copies start at once. Each name is
// added only once, so this is safe to repeat.
pub fn add_admin_from_env() {
  members.add_admin_from_env_with(
    "ADMIN_NAME",
    "ADMIN_PASSWORD",
    accounts,
    access.admin_role,
    (tx, admin) => {
      role = row.required(tx.execute_one<Int>("select nextval('admin_role')"))
      members.set_role(edit tx, admin.id, role, members.allowed_by_app(), accounts)
    },
  )
}

// The library slows down whoever guesses at passwords.
fn log_in(_: Anyone<NoLimit>, request: Request) -> Response {
  members.log_in_by_name(request, accounts)
}

fn log_out(engineer: Engineer, request: Request) -> Response {
  members.log_out(request, engineer, accounts)
}

data Passwords is Json { password: Password, new_password: Password }

// This ends all of their sessions, and replies with a new one.
fn change_password(engineer: Engineer, request: Request, sent: Passwords) -> Response {
  members.new_password(
    request,
    engineer,
    sent.password,
    sent.new_password,
    accounts,
    (_, member) => { member.to_response() },
  )
}

fn add_engineer(admin: Admin, request: Request) -> Response {
  members.sign_up(request, members.login_in(request, "name"), accounts, (tx, member) => {
    record_addition(edit tx, admin, member.id)
    member.to_member().to_response(201)
  })
}

// The library holds the caller's account through every write but a sign-up. There this row's
// foreign key does: the admin's removal either waits for the transaction, or makes it fail.
fn record_addition(edit tx: Tx, admin: Admin, engineer_id: Str) {
  tx.savepoint(same => same.execute("""
    insert into {access.additions(admin)} (admin_id, engineer_id)
    values ({admin.caller.id}, {engineer_id})
    """)) catch error.Error { cause: :foreign_key(_), .. } {
    fail error.new(401, "Your account has been removed.", code: "removed")
  }
}

data Engineers is Json { items: List<Member> }

fn list_engineers(_: Admin) -> Engineers { Engineers { items: members_sql.list().items } }

// It takes a higher role than theirs, so the latest admin always stays.
fn remove_engineer(admin: http.Staff<Text>, edit tx: Tx, id: Str) {
  members.remove_account(edit tx, id, members.as_staff(admin), accounts)
}
