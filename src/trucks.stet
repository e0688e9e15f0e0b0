// The patrol trucks. An admin gives each a key of its own, which it sends with its uploads.
import error
import json { Json }
import sql { Row }
import server/account { Password }
import server/api_keys_sql
import server/auth
import server/db { Page, Tx }
import server/http { Created, Request, Response }
import server/idempotency_sql
import server/members
import server/owned
import server/row_ids { Id }
import server/verbs { Verbs }
import ./access { Admin, Device, Engineer, Trucks, accounts }
import ./cursors

pub fn add_routes(edit router: http.Router<Text>) {
  router.change("POST /trucks", add_truck)
  router.read("GET /trucks", list_trucks)
  router.with(members.slow, group => group.write("POST /trucks/:id/key", replace_key))
  router.change("DELETE /trucks/:id/key", revoke_key)
  router.with(access.for_trucks, group => group.read("GET /whoami", identify))
}

type TruckName = Text where 1 <= it.char_count() <= 200

data NewTruck is Json { name: TruckName }
data TruckRow is Json, Row { id: Id<Trucks>, name: Text }

fn add_truck(admin: Admin, edit tx: Tx, new: NewTruck) -> Created<TruckRow> {
  added = tx.execute_one<TruckRow>("""
    insert into {access.trucks_for_admin(admin)} (name) values ({new.name})
    on conflict (name) do nothing returning *
    """)
  Created(added else fail error.conflict("There's a truck with that name.", code: "name_taken"))
}

fn list_trucks(engineer: Engineer, paging: owned.Wanted<100>) -> Page<TruckRow> {
  cursors.page(
    :trucks,
    none,
    paging,
    wanted => db.page<TruckRow>(access.trucks(engineer), "id", wanted),
  )
}

data Confirmation is Json { password: Password }

// The key is shown only here, and the truck's last one stops working. A key outlasts the session
// that made it, so a stolen session mustn't be enough to make one.
fn replace_key(admin: Admin, request: Request, id: Int, sent: Confirmation) -> Response {
  members.confirm_caller(request, admin.caller, sent.password, accounts)
  idempotency_sql.write(request, admin.caller, tx => {
    truck = error.found(tx.find_for_update<TruckRow>(access.trucks_for_admin(admin), id))
    api_keys_sql.revoke_device_keys(edit tx, "{id}")
    token = auth.new_prefixed_token("key_")
    options = api_keys_sql.Options { sessions: accounts.sessions() }
    rights = api_keys_sql.device_key_rights("{id}")
    _ = api_keys_sql.add(edit tx, admin.caller, truck.name, token, options, rights)
    http.json_with_token(201, "key", token)
  })
}

fn revoke_key(admin: Admin, edit tx: Tx, id: Int) {
  _ = error.found(tx.find_for_update<TruckRow>(access.trucks_for_admin(admin), id))
  api_keys_sql.revoke_device_keys(edit tx, "{id}")
}

data Identity is Json { truck_id: Int }

// This lets a crew check its key before it sets out.
fn identify(device: Device) -> Identity { Identity { truck_id: access.find_truck(device).id } }
