// A truck begins a survey, and sends its readings in batches as it drives, and then completes it.
import error
import json { Json }
import sql { Row }
import time { Date }
import server/db { Tx }
import server/http
import server/repeats
import server/row
import server/verbs { Verbs }
import ./access { Device, Truck }
import ./sectioning
import ./surveys { Survey }
import ./units { Roughness, Station, max_readings, spacing_m }

pub fn add_routes(edit router: http.Router<Text>) {
  router.with(http.Options { ..access.for_trucks, max_body: 512 << 10 }, group => {
    group.change("POST /uploads", begin, key: :ignored)
    group.read("GET /uploads/:id", show)
    group.change("POST /uploads/:id/readings", add_readings)
    group.change("POST /uploads/:id/complete", complete)
  })
}

data NewSurvey is Json { route_id: Int, surveyed_on: Date, start_m: Station = 0 }

// The router's own idempotency keys belong to a credential. These belong to the truck, so a retry
// is still known after the truck is given a new key.
fn begin(device: Device, edit tx: Tx, request: http.Request, new: NewSurvey) -> http.Response {
  truck = access.lock_truck(edit tx, device)
  key = if request.header("idempotency-key") is some(sent) and not sent.is_empty() {
    some(repeats.key(request, whose: "truck {truck.id}", text: sent, compared: new, lifetime: 24h))
  } else {
    none
  }

  match tx.once(key, same => json.encode(add_survey(edit same, truck, new))) {
    :first(body) => http.json(201, body)
    :repeat(body) => http.json(201, body).header("x-already-done", "1")
    :different => http.json(409, key_reused).header("x-key-conflict", "key_reused")
    :running => fail repeats.still_running()
  }
}

// This and the headers above are what the router sends on the other routes.
const key_reused: Str =
  `{"error":"this key was already used for a different request","code":"key_reused"}`

fn add_survey(edit tx: Tx, truck: Truck, new: NewSurvey) -> Survey {
  // The database's rule goes by this clock too, so the two agree even at midnight.
  today = time.date(row.required(tx.one<Moment>("select now()")))
  surveyed_on = error.check_field(
    "surveyed_on",
    if time.days_between(today, new.surveyed_on) <= 1 { some(new.surveyed_on) } else { none },
    "can't be later than tomorrow, by UTC",
  )

  route_id = error.found(
    tx.one<Int>("select id from {access.routes_for_truck(truck)} where id = {new.route_id}")
  )
  row.required(tx.execute_one<Survey>("""
    insert into {access.own_surveys(truck)} (route_id, truck_id, surveyed_on, start_m, end_m, status)
    values ({route_id}, {truck.id}, {surveyed_on}, {new.start_m}, {new.start_m}, 'uploading')
    returning *
    """))
}

// A truck that has lost its place goes on from the reply's end_m.
fn show(device: Device, id: Int) -> Survey {
  error.found(db.find<Survey>(access.own_surveys(access.find_truck(device)), id))
}

type BatchReadings = List<Roughness> where 1 <= it.size <= 10_000, "must have 1 to 10000 readings"

data Batch is Json { from_m: Int, readings: BatchReadings }
data Reading is Row { at_m: Int, roughness: Roughness }

// A batch may go over road that's been sent already, as a retry does, if it agrees about that road.
fn add_readings(device: Device, edit tx: Tx, id: Int, batch: Batch) -> Survey {
  truck = access.lock_truck(edit tx, device)
  survey = error.found(tx.find_for_update<Survey>(access.own_surveys(truck), id))
  if not (survey.start_m <= batch.from_m <= survey.end_m and batch.from_m % spacing_m == 0) {
    fail error.conflict(
      "A batch begins at the survey's end_m, or at an earlier reading.",
      code: "out_of_place",
    )
  }

  repeated = min(batch.readings.size, (survey.end_m - batch.from_m) / spacing_m)
  if repeated > 0 {
    stored = tx.all<Roughness>("""
      select roughness from {access.own_readings(truck)}
      where survey_id = {id} and at_m >= {batch.from_m} and at_m < {batch.from_m + spacing_m * repeated}
      order by at_m
      """)
    if stored != batch.readings[..repeated] {
      fail error.conflict("Other readings were accepted for that road.", code: "readings_differ")
    }
  }

  fresh = batch.readings[repeated..]
  if fresh.is_empty() { return survey }
  if survey.status != :uploading {
    fail error.conflict("The survey is complete.", code: "already_complete")
  }

  extended = Survey { ..survey, end_m: survey.end_m + spacing_m * fresh.size }
  if extended.end_m - extended.start_m > spacing_m * max_readings {
    fail error.conflict("A survey covers at most 2,000 km.", code: "survey_too_long")
  }

  rows = List.filled_by(fresh.size, at => Reading {
    at_m: survey.end_m + spacing_m * at,
    roughness: fresh[at],
  })

  _ = tx.insert_all(access.own_readings(truck).under_parent(id), rows)
  tx.save(access.own_surveys(truck), survey, extended)
  extended
}

data Ending is Json { end_m: Int }

// The truck says where it stopped, so a last batch that was lost can't go unnoticed.
fn complete(device: Device, edit tx: Tx, id: Int, ending: Ending) -> Survey {
  truck = access.lock_truck(edit tx, device)
  survey = error.found(tx.find_for_update<Survey>(access.own_surveys(truck), id))
  if survey.end_m == survey.start_m {
    fail error.conflict("The survey has no readings.", code: "no_readings")
  }

  if ending.end_m != survey.end_m {
    fail error.conflict("The readings that were accepted end elsewhere.", code: "wrong_end")
  }

  if survey.status != :uploading { return survey }
  sectioning.request(edit tx, survey)
}
