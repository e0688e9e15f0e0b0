// The routes that the agency surveys, each with its minimum section length.
import error
import json { Json }
import sql { Row }
import server/db { Tx }
import server/http { Created }
import server/row_ids { Id }
import server/verbs { Verbs }
import ./access { Engineer, Routes }
import ./units { MinLength }

pub fn add_routes(edit router: http.Router<Text>) { router.change("POST /routes", add_route) }

type RouteName = Text where 1 <= it.char_count() <= 200

data Route is Json, Row { id: Id<Routes>, name: Text, min_section_m: MinLength }
data NewRoute is Json { name: RouteName, min_section_m: MinLength }

fn add_route(engineer: Engineer, edit tx: Tx, new: NewRoute) -> Created<Route> {
  added = tx.execute_one<Route>("""
    insert into {access.routes(engineer)} (name, min_section_m)
    values ({new.name}, {new.min_section_m})
    on conflict (name) do nothing returning *
    """)
  Created(added else fail error.conflict("There's a route with that name.", code: "name_taken"))
}
