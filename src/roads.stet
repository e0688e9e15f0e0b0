// The routes that the agency surveys, each with its minimum section length.
import error
import json { Json }
import sql { Row }
import server/db { Page, Tx }
import server/http { Created }
import server/owned
import server/row_ids { Id }
import server/verbs { Verbs }
import ./access { Engineer, Routes }
import ./cursors
import ./sectioning
import ./surveys { Survey }
import ./units { MinLength }

pub fn add_routes(edit router: http.Router<Text>) {
  router.change("POST /routes", add_route)
  router.read("GET /routes", list_routes)
  router.query("GET /routes/:id", find_route)
  router.change("PATCH /routes/:id", set_minimum)
  router.query("GET /routes/:id/surveys", list_surveys)
}

type RouteName = Text where 1 <= it.char_count() <= 200

data Route is Json, Row { id: Id<Routes>, name: Text, min_section_m: MinLength }
data NewRoute is Json { name: RouteName, min_section_m: MinLength }

fn add_route(engineer: Engineer, edit tx: Tx, new: NewRoute) -> Created<Route> {
  added = tx.execute_one<Route>("""
    insert into {access.routes(engineer)} (name, min_section_m)
    values ({new.name}, {new.min_section_m})
    on conflict (name) do nothing returning *
    """)
  Created(added else fail error.conflict("There's a route with that name.", code: "name_taken"))
}

type Paging = owned.Wanted<100>

fn list_routes(engineer: Engineer, paging: Paging) -> Page<Route> {
  cursors.page(
    :routes,
    none,
    paging,
    wanted => db.page<Route>(access.routes(engineer), "id", wanted),
  )
}

fn find_route(engineer: Engineer, edit tx: Tx, id: Int) -> Route {
  error.found(tx.find<Route>(access.routes(engineer), id))
}

data Minimum is Json { min_section_m: MinLength }

// Every sectioned survey is sectioned again, and shows no sections until then. One that's waiting
// already has a job, which goes by the new minimum.
fn set_minimum(engineer: Engineer, edit tx: Tx, id: Int, new: Minimum) -> Route {
  route = error.found(tx.find_for_update<Route>(access.routes(engineer), id))
  if new.min_section_m == route.min_section_m { return route }

  changed = Route { ..route, min_section_m: new.min_section_m }
  tx.save(access.routes(engineer), route, changed)
  sectioned = tx.all<Survey>("""
    select * from {access.surveys(engineer)}
    where route_id = {id} and status = 'sectioned' order by id
    """)
  for survey in sectioned { _ = sectioning.request(edit tx, survey) }

  changed
}

fn list_surveys(engineer: Engineer, edit tx: Tx, id: Int, paging: Paging) -> Page<Survey> {
  _ = find_route(engineer, edit tx, id)
  of_route = access.surveys(engineer).where("route_id = {id}")
  cursors.page(
    :surveys(id),
    none,
    paging,
    wanted => tx.page<Survey>(of_route, "surveyed_on desc, id desc", wanted),
  )
}
