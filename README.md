# Road Roughness Sectioner

This HTTP service helps a highway agency plan resurfacing, by splitting its roads into sections of like
roughness. A patrol truck drives a route and uploads a survey, which has a reading for every ten metres.
Engineers then review the survey's sections, compare them with another year's readings, and download
them as a sheet. The data is kept in Postgres.

The sections come from the cumulative difference method, which adds up how far each reading is from the
mean, and cuts the road where that running sum changes direction, unless a section would be too short.

## Running it
You need Stet, and Postgres 14 or later. To try the service, run this from the project's folder. It
starts a Postgres of its own with a database for development, and makes the tables and the first admin.

    export ADMIN_NAME=admin ADMIN_PASSWORD='choose a long password'
    stet run

The service listens on 127.0.0.1:8080, unless HOST or PORT is set. Once it does, run this in another
bash shell to take one survey from a truck to a sheet. It needs Python 3, and curl 7.82 or later.

    ADMIN_PASSWORD='choose a long password'
    api() { curl -sS "127.0.0.1:8080$2" -H "Authorization: Bearer $1" "${@:3}"; echo; }
    field() { python3 -c "import json, sys; print(json.load(sys.stdin)['$1'])"; }

    admin=$(curl -sS 127.0.0.1:8080/login --json "{\"name\": \"admin\", \"password\": \"$ADMIN_PASSWORD\"}" | field token)
    api $admin /routes --json '{"name": "A1 northbound", "min_section_m": 30}'
    api $admin /trucks --json '{"name": "north"}'
    truck=$(api $admin /trucks/1/key --json "{\"password\": \"$ADMIN_PASSWORD\"}" | field key)

    api $truck /uploads --json '{"route_id": 1, "surveyed_on": "2026-06-01"}'
    api $truck /uploads/1/readings --json '{"from_m": 0, "readings": [1, 2, 1, 2, 5, 7, 6]}'
    api $truck /uploads/1/complete --json '{"end_m": 70}'

    sleep 2
    api $admin /surveys/1/sections.csv

The sheet has two sections: 0 to 40 m with a mean of 1.500, and 40 to 70 m with a mean of 6.000.

To run it on your own Postgres server, make a role and a database there as a superuser, and give their
address to a build:

    psql -d postgres -c "create role app login password 'choose-another'"
    createdb -O app -E UTF8 -T template0 roads

    stet build
    export ADMIN_NAME=admin ADMIN_PASSWORD='choose a long password'
    DATABASE_URL=postgres://app:choose-another@localhost/roads tmp/main

## A route's settings
| Setting | What it is | Default |
|-|-|-|
| `min_section_m` | The minimum length of a section, in whole metres from 1 | None |
| `min_difference` | The least difference in roughness that's worth a cut, from 0 to 10,000 with up to three places | 0, which turns it off |
| `breaks_m` | Up to 1,000 places where a section has to end, such as bridges and district lines. Each is a multiple of 10, up to 100,000,000. Send them in any order | `[]` |

A survey is sectioned in these steps:
1. It's divided into stretches at the breaks, apart from any that's outside it or nearer than the
   minimum to one of its ends.
2. The method cuts each stretch about its own mean. If `min_difference` is 0, that's all.
3. It cuts each of those sections once more, about that section's own mean.
4. Within each stretch, the two neighbors whose shown means differ least are joined, for as long as
   they differ by less than `min_difference`. Of equal pairs, the earlier goes first.

With a minimum of 20 m, the readings 1, 1, 2, 2, 8, 8, 9, 9 give these:

| `min_difference` | `breaks_m` | Sections, with their means |
|-|-|-|
| 0 | `[]` | 0–40 (1.5), 40–80 (8.5) |
| 1 | `[]` | 0–20 (1), 20–40 (2), 40–60 (8), 60–80 (9) |
| 10 | `[]` | 0–80 (5) |
| 10 | `[40]` | 0–40 (1.5), 40–80 (8.5) |

This changes two settings of the first example's route, and waits for its survey to be sectioned again:

    api $admin /routes/1 -X PATCH --json '{"min_difference": 10, "breaks_m": [40]}'
    sleep 2

A PATCH keeps the settings that it leaves out, and a list replaces the old one. A bad value or a null
gets 400. A request that would leave two breaks nearer to each other than the minimum gets 409
`breaks_too_close`, which names them.

When you upgrade from a build without these settings, stop its copies. They can no longer save
sections, and won't start again.

## A part of a survey
For a district or a contract, add `from_m`, `to_m` or both to the list or the sheet:

    api $admin '/surveys/1/sections?from_m=10&to_m=70'
    api $admin '/surveys/1/sections.csv?from_m=10'

You get the sections that have road between the two. One that runs past either is trimmed there, and
has the length, mean and standard deviation of what's left. For the first example's survey,
both have 10–40 (mean 1.667) and 40–70 (mean 6.000). The road isn't sectioned again, and
nothing is saved.

Each is a multiple of 10 from 0 to 102,000,000, and `from_m` has to be the lesser, or you get 400.
One that's left out is the survey's own end, and either may lie outside the survey. Send them again
with each `after`.

A section is shown whole, with its own figures, if trimming would leave it shorter than the minimum, or
nearer to the next row's mean than `min_difference`. So a part's first and last rows may have road
that's outside it. Whenever you send `from_m` or `to_m`, every row has three more fields, which are the
sheet's last three columns:

| Field | What it is |
|-|-|
| `inside_m` | How many of the row's metres are in the part |
| `inside_mean`, `inside_std_dev` | The mean and standard deviation of just those metres' readings |

So `from_m=20` there begins with 0–40, whose `inside_m` is 20. **To add up districts, use `inside_m`,**
since `length_m` may count road twice. To have sections end at a district's line, add it to the route's
`breaks_m`.

## Handing over to a new admin
Do this when an admin leaves, or their password is lost or stolen.
1. Start the server with a new ADMIN_NAME and ADMIN_PASSWORD. The name has to be one that no engineer
   has, and that has never been an ADMIN_NAME. Starting with a name that was used before adds nobody,
   brings nobody back, and changes no password.
2. Log in as the new admin, and find the old one's `id` in `GET /engineers`.
3. Send `DELETE /engineers/:id`. The old admin's sessions and password stop working at once.
4. The trucks' keys that they made go on working, and **the old admin has seen those keys.** Unless
   you still trust them, give each truck a new one with `POST /trucks/:id/key`.
5. The engineers whom they added stay, and the old admin chose their first passwords. Remove any whom
   you don't know, and have the others change theirs.

## Backing up and restoring
You can take a backup while the service runs:

    pg_dump -Fc -f roads.dump roads

To restore it, stop every copy of the service, and make a new database that's marked as a copy:

    createdb -O app restored
    pg_restore --single-transaction -d restored roads.dump
    psql -d restored -c 'update st_origin set is_copy = true'

The first start on a marked copy ends every session and **every truck's key,** since a backup can't say
which were revoked later. An ordinary restart or an upgrade ends none. So run that last line after any
kind of restore, such as from a snapshot, and before the service starts. Start this build first, as an
older one would use up the mark and keep the keys. If an older one has already served a restored
database, stop it and run that line again.

**Removed engineers and admins do come back, and so do old passwords.** Deal with them before anyone
else can reach the service:
1. Start one copy, with DATABASE_URL naming the new database, on a HOST and a PORT that only you can
   reach. Give it an ADMIN_NAME that has never been used, and a new ADMIN_PASSWORD. That admin can
   remove any other.
2. Log in as that admin, and read `GET /engineers`. Send `DELETE /engineers/:id` for each engineer or
   admin who had been removed since the backup.
3. Do the same for each whose password had been changed since, or if you can't tell. Then add them
   again with a new password: an engineer by `POST /engineers`, and an admin under a new ADMIN_NAME.
   Those who were first added since the backup need adding again too.
4. Give each truck that's still in service a new key, with `POST /trucks/:id/key`, and open the service.

With its new key a truck goes on with its surveys, from the `end_m` in `GET /uploads/:id`. One that it
began after the backup is lost, and its id may go to another survey, so the truck has to begin it again.

## The API
Bodies are JSON. Send a session's token or a truck's key as a bearer token. A list is
`{items, next}`, and takes `?limit=` and `?after=NEXT`, apart from the engineers, who come all at once.
A `next` works only on the list that it came from, and gets 400 on any other.
If a page of sections or of a comparison gets 409 `sections_changed`, begin again from the first.

| Who | Request | What it does |
|-|-|-|
| Anyone | `POST /login` `{name, password}` | Replies with a `token` |
| | `GET /healthz` | Says that the server is up |
| Engineer | `POST /logout`, `POST /password` `{password, new_password}` | Ends the session. A new password gets a new `token` |
| | `POST /routes` `{name, min_section_m, min_difference, breaks_m}`, `GET /routes`, `GET /routes/:id` | Adds and reads routes |
| | `PATCH /routes/:id` `{min_section_m, min_difference, breaks_m}` | Sets one or more, and sections the route's surveys again if any has changed |
| | `GET /routes/:id/surveys`, `GET /surveys/:id` | Surveys, latest first, each `uploading`, `sectioning` or `sectioned` |
| | `GET /surveys/:id/sections`, `GET /surveys/:id/sections.csv` | Each section's start, end, mean and standard deviation. `?from_m=` and `?to_m=` ask for just a part |
| | `GET /surveys/:id/comparison/:baseline_id` | Both surveys' means over each of the first one's sections, and the change |
| | `GET /trucks` | Lists the trucks |
| Admin | `POST /engineers` `{name, password}`, `GET /engineers`, `DELETE /engineers/:id` | Manages engineers. An admin is an engineer too, but only one who was added later can remove them. Other admins get 403 `outranked` |
| | `POST /trucks` `{name}` | Adds a truck |
| | `POST /trucks/:id/key` `{password}`, `DELETE /trucks/:id/key` | Replaces or revokes its `key`, which is shown once. The password is the admin's |
| Truck | `POST /uploads` `{route_id, surveyed_on, start_m}` | Begins a survey. A date later than tomorrow, by UTC, gets 400. Send an `Idempotency-Key` header so that a retry within a day doesn't begin another |
| | `POST /uploads/:id/readings` `{from_m, readings}` | Adds up to 10,000 readings. It's safe to repeat |
| | `POST /uploads/:id/complete` `{end_m}` | Ends the upload, and starts the sectioning. It's safe to repeat |
| | `GET /uploads/:id`, `GET /whoami` | Says how far an upload has got, or whose the key is |

## Limits
The method cuts only where the running sum changes direction, which is where the readings cross the
stretch's mean. So while `min_difference` is 0:
- A step on one side of the mean, such as from rough to rougher, isn't cut.
- Sections that are alike aren't merged. Noise about the mean gives many of near the minimum length.
- Readings that equal the mean stay with the section before. Equal stretches at 1, 3 and 5 give two
  sections, the first with a mean of 2.

A `min_difference` helps with all three, but:
- The road is cut only twice over, so a step that's on one side of the mean both times is still
  missed. Eight equal steps that rise from 1 to 8 give at most four sections.
- One that's small beside the noise can give more sections than 0 does, since the second cut adds some.
- Joining goes by the means alone, and not by the spreads. It never moves a cut, and a road that
  drifts slowly may become one section whose ends differ by more than `min_difference`.

Sections that meet at a break may be alike. A new break can move the cuts anywhere in the stretch that
it divides, and a section does run across one that's nearer than the minimum to an end of the survey.

**A short spike can give a misleading section,** with or without a `min_difference`. The readings can't
say whether one is real. With a minimum of 500 m:
- A patch that's just under the minimum vanishes. In 100 km at 2, 490 m at 12 that begins at 50,000 m
  ends up in a 50 km section with a mean of 2.098.
- One false reading can hide a real step. In 5 km at 1.5 and then 5 km at 5, a reading of 9,999 at
  2,000 m gives 2,000–10,000 a mean of 16.184.

The sign is a large standard deviation, which is 0.985 and 353.171 in those two. To find the place, ask
for shorter and shorter parts of the section, and follow the larger `inside_mean`. A part may be shorter
than the minimum, so in the second, `from_m=2000&to_m=2010` has an `inside_mean` of 9,999.

There's no limit on what a truck stores, and nothing is deleted, not even an upload that's
abandoned. If a faulty truck or a stolen key is filling the disk, the remedy is to revoke its key.

## What's proved, and what's tested
`stet prove --thorough` checks the proofs, and `stet test --thorough --scripts` runs the tests. The
proofs hold for any readings and settings, but they're about values in memory. Finding the right rows in
the database, and saving and sending the answers, is only tested. The database's own checks apply to
every program that writes to it, though whoever may alter the tables can turn them off.

### Sections
It's proved that:
- A survey's sections cover it from end to end, with no gaps or overlaps, and each has whole readings.
- None is shorter than the minimum, unless the whole survey is.
- None runs across a break that's at least the minimum from both ends of the survey.
- Two neighbors' shown means differ by at least `min_difference`, unless they meet at a break.
- Each has the mean and the standard deviation of its own readings, to the nearest thousandth.
- The method cuts a piece of road only where its running sum turns, and passes over a turn only if it's
  nearer than the minimum to a cut or an end. That sum returns exactly to zero.
- Working out the sections always ends, and never panics. It uses no clock, randomness or saved state,
  so the same readings and settings give the same boundaries.

With no breaks and a `min_difference` of 0, it's proved that the sections are the method's cuts of the
whole survey. Otherwise it's only tested, against a slow model, that the four steps are taken in order
and that just the right neighbors are joined. Which of two close turns is kept is only tested too.

The database checks the first four rules before it puts sections on show, apart from whole readings. It
also refuses to edit sections that are on show, or to show any from earlier settings. It doesn't check
cuts, means or spreads against the readings. It's only tested that every completed survey gets its
sections, through crashes and changes of the settings.

### Parts and comparisons
It's proved that the sections' pieces inside a part add up to just the surveyed road that you asked for.
It's also proved that a trimmed row has the figures of the readings that were loaded for it, and that
trimming never leaves a row too short or too like its neighbor. A row stays whole only if trimming it,
or the row beside it, would do that. It's only tested, against a slow model, that each piece gets one
row with the right ends and inside figures, that the list and the sheet agree, and that nothing is
saved.

It's proved that a comparison's row has both surveys' means over the same road, and their difference.
That it's given all the road that the two share is only tested, against a slow model.

### Pages
It's proved that the check of a `next` accepts it on just its own list, under the same version of the
route's settings. It's only tested that the check is told the right list and version, and that the pages
fit together, even while the settings change.

### Uploads
Nothing about uploads is proved. The database refuses to change or delete a reading, to add one to a
completed survey, or to complete a survey without exactly one for each ten metres. It also refuses to
begin a survey that's dated after tomorrow, or to delete, shorten, reopen or rewrite one. It's only
tested that retries, races and crashes lose nothing and count nothing twice, and that a slow write
doesn't hold up another truck.

### Access
Nothing about access is proved. The database refuses to delete an admin unless a later one stays. It's
only tested who may do what, that a truck can't see another's readings, and that keys and passwords
aren't logged or saved as they are. The same goes for a restore ending every key, and for saving nothing
once a key has ended or an admin has been removed, even from a request that was on its way.

### Large surveys
Time and memory aren't proved. test/largest.py runs the largest survey, of 2,000 km, through the built
program, and checks that no read of it goes past its CPU limit.
