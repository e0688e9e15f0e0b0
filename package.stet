stet 55 sha384:26ddffcae810c9e652173bd82c143449b901fbec22662ef3d37be99e9c436ea6b13803723d2f2c6d0cbd96cded67af8a

// All that this program may access.
limits src/main.stet
  may listen on ($HOST or 127.0.0.1):($PORT or 8080)
  may connect to $DATABASE_URL

  // One file says which rows a statement can reach. Plain SQL can reach any.
  only src/access may use server/tables
  only src/sectioning may use src/access.routes_for_job, src/access.surveys_for_job
  only src/sectioning may use src/access.readings_for_job, src/access.sections_for_job
  only src/sectioning may use src/access.lock_route_for_job
  nobody may use db.unchecked

  // It would let a request pass over the order of admins. Only adding one at startup needs it.
  only src/accounts may use members.allowed_by_app

  // One file reads a page's `after`, and checks that it's from the same list.
  only src/cursors may use owned.Wanted.page

  // It would let a write be saved after its key or its session has ended.
  nobody may use db.skip_caller_check
