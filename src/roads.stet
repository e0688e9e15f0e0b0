// The routes that the agency surveys, each with its settings.
import error
import format { Flat }
import json { Json }
import sql { Row }
import server/db { Page, Tx }
import server/http { Created }
import server/owned
import server/row_ids { Id }
import server/verbs { Verbs }
import ./access { Engineer, Routes }
import ./cursors
import ./route_settings { Breaks, Settings }
import ./sectioning
import ./surveys { Survey }
import ./units { MinLength, Roughness }

pub fn add_routes(edit router: http.Router<Text>) {
  router.change("POST /routes", add_route)
  router.read("GET /routes", list_routes)
  router.query("GET /routes/:id", find_route)
  router.change("PATCH /routes/:id", change_settings)
  router.query("GET /routes/:id/surveys", list_surveys)
}

type RouteName = Text where 1 <= it.char_count() <= 200

data Route is Json, Row { id: Id<Routes>, name: Text, settings: Flat<Settings> }

data NewRoute is Json {
  name: RouteName,
  min_section_m: MinLength,
  min_difference: Roughness = 0,
  breaks_m: Breaks = [],
}

fn add_route(engineer: Engineer, edit tx: Tx, new: NewRoute) -> Created<Route> {
  settings = route_settings.checked(new.min_section_m, new.min_difference, new.breaks_m)
  added = tx.execute_one<Route>("""
    insert into {access.routes(engineer)} (name, min_section_m, min_difference, breaks_m)
    values ({new.name}, {settings.min_section_m}, {settings.min_difference}, {settings.breaks_m}::int8[])
    on conflict (name) do nothing returning *
    """)
  Created(added else fail error.conflict("There's a route with that name.", code: "name_taken"))
}

type Paging = owned.Wanted<100>

fn list_routes(engineer: Engineer, paging: Paging) -> Page<Route> {
  cursors.page(
    :routes,
    none,
    paging,
    wanted => db.page<Route>(access.routes(engineer), "id", wanted),
  )
}

fn find_route(engineer: Engineer, edit tx: Tx, id: Int) -> Route {
  error.found(tx.find<Route>(access.routes(engineer), id))
}

data Changes { min_section_m: MinLength?, min_difference: Roughness?, breaks_m: Breaks? }
  where min_section_m is not none or min_difference is not none or breaks_m is not none,
    "must have a setting"

Changes is Json { null_is_none = false }

// Every sectioned survey is sectioned again, and shows no sections until then. One that's waiting
// already has a job, which goes by the new settings.
fn change_settings(engineer: Engineer, edit tx: Tx, id: Int, new: Changes) -> Route {
  route = error.found(tx.find_for_update<Route>(access.routes(engineer), id))
  current = route.settings.value
  settings = route_settings.checked(
    new.min_section_m else current.min_section_m,
    new.min_difference else current.min_difference,
    new.breaks_m else current.breaks_m,
  )
  if settings == current { return route }

  changed = Route { ..route, settings: Flat(settings) }
  tx.save(access.routes(engineer), route, changed)
  sectioned = tx.all<Survey>("""
    select * from {access.surveys(engineer)}
    where route_id = {id} and status = 'sectioned' order by id
    """)
  for survey in sectioned { _ = sectioning.request(edit tx, survey) }

  changed
}

fn list_surveys(engineer: Engineer, edit tx: Tx, id: Int, paging: Paging) -> Page<Survey> {
  _ = find_route(engineer, edit tx, id)
  of_route = access.surveys(engineer).where("route_id = {id}")
  cursors.page(
    :surveys(id),
    none,
    paging,
    wanted => tx.page<Survey>(of_route, "surveyed_on desc, id desc", wanted),
  )
}
