# Road Roughness Sectioner

An HTTP service on Postgres that splits surveyed roads into sections of like roughness, by the
cumulative difference method. Patrol trucks upload a reading for every ten metres, and engineers
review, compare and download the sections.

## Running it
Build it with `stet build`. It needs Postgres 14 or later, and listens on 127.0.0.1:8080 unless HOST
or PORT is set. It makes its own tables, and the first admin.

    export ADMIN_NAME=admin ADMIN_PASSWORD='choose a long password'
    DATABASE_URL=postgres://app@localhost/roads tmp/main

With the same ADMIN_PASSWORD in another shell, this takes one survey from a truck to a sheet:

    api() { curl -sS "127.0.0.1:8080$2" -H "Authorization: Bearer $1" "${@:3}"; echo; }
    field() { python3 -c "import json, sys; print(json.load(sys.stdin)['$1'])"; }

    admin=$(curl -sS 127.0.0.1:8080/login --json "{\"name\": \"admin\", \"password\": \"$ADMIN_PASSWORD\"}" | field token)
    api $admin /routes --json '{"name": "A1 northbound", "min_section_m": 30}'
    api $admin /trucks --json '{"name": "north"}'
    truck=$(api $admin /trucks/1/key --json "{\"password\": \"$ADMIN_PASSWORD\"}" | field key)

    api $truck /uploads --json '{"route_id": 1, "surveyed_on": "2026-06-01"}'
    api $truck /uploads/1/readings --json '{"from_m": 0, "readings": [1, 2, 1, 2, 5, 7, 6]}'
    api $truck /uploads/1/complete --json '{"end_m": 70}'

    sleep 2
    api $admin /surveys/1/sections.csv

The sheet has two sections: 0 to 40 m with a mean of 1.500, and 40 to 70 m with a mean of 6.000.

## The API
Bodies are JSON. Send a session's token or a truck's key as a bearer token. A list is
`{items, next}`, and takes `?limit=` and `?after=NEXT`, apart from the engineers, who come all at once.

| Who | Request | What it does |
|-|-|-|
| Anyone | `POST /login` `{name, password}` | Replies with a `token` |
| | `GET /healthz` | Says that the server is up |
| Engineer | `POST /logout`, `POST /password` `{password, new_password}` | Ends the session. A new password gets a new `token` |
| | `POST /routes` `{name, min_section_m}`, `GET /routes`, `GET /routes/:id` | Adds and reads routes |
| | `PATCH /routes/:id` `{min_section_m}` | Sets the minimum, and sections the route's surveys again |
| | `GET /routes/:id/surveys`, `GET /surveys/:id` | Surveys, latest first, each `uploading`, `sectioning` or `sectioned` |
| | `GET /surveys/:id/sections`, `GET /surveys/:id/sections.csv` | Each section's start, end, mean and standard deviation |
| | `GET /surveys/:id/comparison/:baseline_id` | Both surveys' means over each of the first one's sections, and the change |
| | `GET /trucks` | Lists the trucks |
| Admin | `POST /engineers` `{name, password}`, `GET /engineers`, `DELETE /engineers/:id` | Manages engineers. An admin is an engineer too |
| | `POST /trucks` `{name}` | Adds a truck |
| | `POST /trucks/:id/key` `{password}`, `DELETE /trucks/:id/key` | Replaces or revokes its `key`, which is shown once. The password is the admin's |
| Truck | `POST /uploads` `{route_id, surveyed_on, start_m}` | Begins a survey. Send an `Idempotency-Key` header so that a retry doesn't begin another |
| | `POST /uploads/:id/readings` `{from_m, readings}` | Adds up to 10,000 readings. It's safe to repeat |
| | `POST /uploads/:id/complete` `{end_m}` | Ends the upload, and starts the sectioning. It's safe to repeat |
| | `GET /uploads/:id`, `GET /whoami` | Says how far an upload has got, or whose the key is |

## What's proved, and what's tested
**Proved,** of the sections that are worked out from any survey's readings and any minimum length:
- They cover the survey from end to end, with no gaps or overlaps.
- None is shorter than the minimum, unless the whole survey is, and then there's just one.
- The road is cut only where the running sum changes direction. Such a turn is passed over only if
  it's nearer than the minimum to a cut or an end.
- The cumulative differences, scaled by the count of readings, return exactly to zero.

The compiler checks that sectioning uses no clock, randomness or saved state, so the same readings
and minimum give the same boundaries.

**Checked at run time:** the database refuses to mark a survey as sectioned if its saved sections
leave a gap, overlap or are too short. It also refuses a new minimum that leaves old sections on show,
and any update of a reading. Arithmetic is guarded against overflow.

**Only tested:** which of two close turns is kept (against a slow model), the means and spreads,
loading the right readings and minimum, comparisons, the sheet, who may do what, and uploads and jobs
under retries, races and crashes. test/largest.py runs the largest survey through the built program.
