# Road Roughness Sectioner

An HTTP service on Postgres that splits surveyed roads into sections of like roughness, by the
cumulative difference method. Patrol trucks upload a reading for every ten metres, and engineers
review, compare and download the sections.

## Running it
Build it with `stet build`. It needs Postgres 14 or later, and listens on 127.0.0.1:8080 unless HOST
or PORT is set. It makes its own tables, and the first admin.

    export ADMIN_NAME=admin ADMIN_PASSWORD='choose a long password'
    DATABASE_URL=postgres://app@localhost/roads tmp/main

With the same ADMIN_PASSWORD in another shell, this takes one survey from a truck to a sheet:

    api() { curl -sS "127.0.0.1:8080$2" -H "Authorization: Bearer $1" "${@:3}"; echo; }
    field() { python3 -c "import json, sys; print(json.load(sys.stdin)['$1'])"; }

    admin=$(curl -sS 127.0.0.1:8080/login --json "{\"name\": \"admin\", \"password\": \"$ADMIN_PASSWORD\"}" | field token)
    api $admin /routes --json '{"name": "A1 northbound", "min_section_m": 30}'
    api $admin /trucks --json '{"name": "north"}'
    truck=$(api $admin /trucks/1/key --json "{\"password\": \"$ADMIN_PASSWORD\"}" | field key)

    api $truck /uploads --json '{"route_id": 1, "surveyed_on": "2026-06-01"}'
    api $truck /uploads/1/readings --json '{"from_m": 0, "readings": [1, 2, 1, 2, 5, 7, 6]}'
    api $truck /uploads/1/complete --json '{"end_m": 70}'

    sleep 2
    api $admin /surveys/1/sections.csv

The sheet has two sections: 0 to 40 m with a mean of 1.500, and 40 to 70 m with a mean of 6.000.

## A route's settings
| Setting | What it is | Default |
|-|-|-|
| `min_section_m` | The minimum length of a section, in whole metres from 1 | None |
| `min_difference` | The least difference in roughness that's worth a cut, from 0 to 10,000 with up to three places | 0, which turns it off |
| `breaks_m` | Up to 1,000 places where a section has to end, such as bridges and district lines. Each is a multiple of 10, up to 100,000,000. Send them in any order | `[]` |

A survey is sectioned in these steps:
1. It's divided into stretches at the breaks, apart from any that's outside it or nearer than the
   minimum to one of its ends.
2. The method cuts each stretch about its own mean. If `min_difference` is 0, that's all.
3. It cuts each of those sections once more, about that section's own mean.
4. Within each stretch, the two neighbors whose shown means differ least are joined, for as long as
   they differ by less than `min_difference`. Of equal pairs, the earlier goes first.

With a minimum of 20 m, the readings 1, 1, 2, 2, 8, 8, 9, 9 give these:

| `min_difference` | `breaks_m` | Sections, with their means |
|-|-|-|
| 0 | `[]` | 0–40 (1.5), 40–80 (8.5) |
| 1 | `[]` | 0–20 (1), 20–40 (2), 40–60 (8), 60–80 (9) |
| 10 | `[]` | 0–80 (5) |
| 10 | `[40]` | 0–40 (1.5), 40–80 (8.5) |

    api $admin /routes/1 -X PATCH --json '{"min_difference": 10, "breaks_m": [40]}'

A PATCH keeps the settings that it leaves out, and a list replaces the old one. A bad value or a null
gets 400. A request that would leave two breaks nearer to each other than the minimum gets 409
`breaks_too_close`, which names them.

When you upgrade from a build without these settings, stop its copies. They can no longer save
sections, and won't start again.

## A part of a survey
For a district or a contract, add `from_m`, `to_m` or both to the list or the sheet:

    api $admin '/surveys/1/sections?from_m=10&to_m=70'
    api $admin '/surveys/1/sections.csv?from_m=10'

You get the sections that have road between the two. One that runs past either is trimmed there, and
has the length, mean and standard deviation of what's left. For the first example's survey and
settings, both have 10–40 (mean 1.667) and 40–70 (mean 6.000). The road isn't sectioned again, and
nothing is saved.

Each is a multiple of 10 from 0 to 102,000,000, and `from_m` has to be the lesser, or you get 400.
One that's left out is the survey's own end, and either may lie outside the survey. Send them again
with each `after`.

A section is shown whole, with its own figures, if trimming would leave it shorter than the minimum, or
nearer to the next row's mean than `min_difference`. So a part's first and last rows may have road
that's outside it. Whenever you send `from_m` or `to_m`, every row has three more fields, which are the
sheet's last three columns:

| Field | What it is |
|-|-|
| `inside_m` | How many of the row's metres are in the part |
| `inside_mean`, `inside_std_dev` | The mean and standard deviation of just those metres' readings |

So `from_m=20` there begins with 0–40, whose `inside_m` is 20. **To add up districts, use `inside_m`,**
since `length_m` may count road twice. To have sections end at a district's line, add it to the route's
`breaks_m`.

## Handing over to a new admin
Do this when an admin leaves, or their password is lost or stolen.
1. Start the server with a new ADMIN_NAME and ADMIN_PASSWORD. The name has to be one that no engineer
   has, and that has never been an ADMIN_NAME. Starting with a name that was used before adds nobody,
   brings nobody back, and changes no password.
2. Log in as the new admin, and find the old one's `id` in `GET /engineers`.
3. Send `DELETE /engineers/:id`. The old admin's sessions and password stop working at once.
4. The trucks' keys that they made go on working, and **the old admin has seen those keys.** Unless
   you still trust them, give each truck a new one with `POST /trucks/:id/key`.
5. The engineers whom they added stay, and the old admin chose their first passwords. Remove any whom
   you don't know, and have the others change theirs.

## Backing up and restoring
You can take a backup while the service runs:

    pg_dump -Fc -f roads.dump roads

To restore it, stop every copy of the service, and make a new database that's marked as a copy:

    createdb -O app restored
    pg_restore --single-transaction -d restored roads.dump
    psql -d restored -c 'update st_origin set is_copy = true'

The first start on a marked copy ends every session and **every truck's key,** since a backup can't say
which were revoked later. An ordinary restart or an upgrade ends none. So run that last line after any
kind of restore, such as from a snapshot, and before the service starts. Start this build first, as an
older one would use up the mark and keep the keys. If an older one has already served a restored
database, stop it and run that line again.

**Removed engineers and admins do come back, and so do old passwords.** Deal with them before anyone
else can reach the service:
1. Start one copy, with DATABASE_URL naming the new database, on a HOST and a PORT that only you can
   reach. Give it an ADMIN_NAME that has never been used, and a new ADMIN_PASSWORD. That admin can
   remove any other.
2. Log in as that admin, and read `GET /engineers`. Send `DELETE /engineers/:id` for each engineer or
   admin who had been removed since the backup.
3. Do the same for each whose password had been changed since, or if you can't tell. Then add them
   again with a new password: an engineer by `POST /engineers`, and an admin under a new ADMIN_NAME.
   Those who were first added since the backup need adding again too.
4. Give each truck that's still in service a new key, with `POST /trucks/:id/key`, and open the service.

With its new key a truck goes on with its surveys, from the `end_m` in `GET /uploads/:id`. One that it
began after the backup is lost, and its id may go to another survey, so the truck has to begin it again.

## The API
Bodies are JSON. Send a session's token or a truck's key as a bearer token. A list is
`{items, next}`, and takes `?limit=` and `?after=NEXT`, apart from the engineers, who come all at once.
A `next` works only on the list that it came from, and gets 400 on any other.
If a page of sections or of a comparison gets 409 `sections_changed`, begin again from the first.

| Who | Request | What it does |
|-|-|-|
| Anyone | `POST /login` `{name, password}` | Replies with a `token` |
| | `GET /healthz` | Says that the server is up |
| Engineer | `POST /logout`, `POST /password` `{password, new_password}` | Ends the session. A new password gets a new `token` |
| | `POST /routes` `{name, min_section_m, min_difference, breaks_m}`, `GET /routes`, `GET /routes/:id` | Adds and reads routes |
| | `PATCH /routes/:id` `{min_section_m, min_difference, breaks_m}` | Sets one or more, and sections the route's surveys again if any has changed |
| | `GET /routes/:id/surveys`, `GET /surveys/:id` | Surveys, latest first, each `uploading`, `sectioning` or `sectioned` |
| | `GET /surveys/:id/sections`, `GET /surveys/:id/sections.csv` | Each section's start, end, mean and standard deviation. `?from_m=` and `?to_m=` ask for just a part |
| | `GET /surveys/:id/comparison/:baseline_id` | Both surveys' means over each of the first one's sections, and the change |
| | `GET /trucks` | Lists the trucks |
| Admin | `POST /engineers` `{name, password}`, `GET /engineers`, `DELETE /engineers/:id` | Manages engineers. An admin is an engineer too, but only one who was added later can remove them. Other admins get 403 `outranked` |
| | `POST /trucks` `{name}` | Adds a truck |
| | `POST /trucks/:id/key` `{password}`, `DELETE /trucks/:id/key` | Replaces or revokes its `key`, which is shown once. The password is the admin's |
| Truck | `POST /uploads` `{route_id, surveyed_on, start_m}` | Begins a survey. A date later than tomorrow, by UTC, gets 400. Send an `Idempotency-Key` header so that a retry within a day doesn't begin another |
| | `POST /uploads/:id/readings` `{from_m, readings}` | Adds up to 10,000 readings. It's safe to repeat |
| | `POST /uploads/:id/complete` `{end_m}` | Ends the upload, and starts the sectioning. It's safe to repeat |
| | `GET /uploads/:id`, `GET /whoami` | Says how far an upload has got, or whose the key is |

## Limits
The method cuts only where the running sum changes direction, which is where the readings cross the
stretch's mean. So while `min_difference` is 0:
- A step on one side of the mean, such as from rough to rougher, isn't cut.
- Sections that are alike aren't merged. Noise about the mean gives many of near the minimum length.
- Readings that equal the mean stay with the section before. Equal stretches at 1, 3 and 5 give two
  sections, the first with a mean of 2.

A `min_difference` helps with all three, but:
- The road is cut only twice over, so a step that's on one side of the mean both times is still
  missed. Eight equal steps that rise from 1 to 8 give at most four sections.
- One that's small beside the noise can give more sections than 0 does, since the second cut adds some.
- Joining goes by the means alone, and not by the spreads. It never moves a cut, and a road that
  drifts slowly may become one section whose ends differ by more than `min_difference`.

Sections that meet at a break may be alike. A new break can move the cuts anywhere in the stretch that
it divides, and a section does run across one that's nearer than the minimum to an end of the survey.

**A short spike can give a misleading section,** with or without a `min_difference`. The readings can't
say whether one is real. With a minimum of 500 m:
- A patch that's just under the minimum vanishes. In 100 km at 2, 490 m at 12 that begins at 50,000 m
  ends up in a 50 km section with a mean of 2.098.
- One false reading can hide a real step. In 5 km at 1.5 and then 5 km at 5, a reading of 9,999 at
  2,000 m gives 2,000–10,000 a mean of 16.184.

The sign is a large standard deviation, which is 0.985 and 353.171 in those two. To find the place, ask
for shorter and shorter parts of the section, and follow the larger `inside_mean`. A part may be shorter
than the minimum, so in the second, `from_m=2000&to_m=2010` has an `inside_mean` of 9,999.

There's no limit on what a truck stores, and nothing is deleted, not even an upload that's
abandoned. If a faulty truck or a stolen key is filling the disk, the remedy is to revoke its key.

## What's proved, and what's tested
**Proved,** of the sections that are worked out from any survey's readings under any settings:
- They cover the survey from end to end, with no gaps or overlaps, and each has whole readings.
- None is shorter than the minimum, unless the whole survey is, and then there's just one.
- None runs across a break that's at least the minimum from both ends of the survey.
- Two neighbors' shown means differ by at least `min_difference`, unless they meet at a break.
- Each has the mean and the standard deviation of its own readings, rounded to the nearest thousandth.
- Working them out always ends, and never overflows or panics. How long it takes, and how much
  memory, isn't proved.

The compiler also checks that sectioning uses no clock, randomness or saved state, so the same readings
and settings give the same boundaries.

**Proved,** of the steps that choose the cuts:
- The method cuts a piece of road only where that piece's running sum changes direction. It passes
  over such a turn only if it's nearer than the minimum to a cut or an end.
- That running sum, scaled by the count of readings, returns exactly to zero at the piece's end.
- Joining only takes cuts away.

With no breaks and a `min_difference` of 0, it's proved that the finished sections are the method's
cuts of the whole survey. Otherwise it's only tested that the four steps are all taken, in order, and
that just the right neighbors are joined. No proof rules out joining too many.

**Proved,** of a section that runs past `from_m` or `to_m`:
- It's shown either trimmed or whole. If it's whole, its figures count road that's outside the part.
- A trimmed one has the length, mean and standard deviation of the readings that were loaded for it.
- Trimming never leaves a row shorter than the minimum, unless the whole survey is. Nor does it leave
  two neighbors' means nearer than `min_difference`, unless they meet at a break.
- It's left whole only if trimming it, or the row beside it, would do one of those.

Which surveyed road lies between `from_m` and `to_m` is proved too. So is which of each section's road
is in there, and that those pieces add up to all of it. It's only tested that a part has a row for each
piece, that rows are trimmed to just those pieces, and that the three inside figures are theirs.

**Also proved:**
- A comparison's row covers just the part of its section for which both surveys' readings were
  loaded. It has both means over that part, and their difference, which is zero if the readings are
  the same.
- The check of a page's `next` accepts it on its own list, under the same version of the route's
  settings. It gives 409 under another version, and 400 on any other list. It's only tested that each
  change makes a new version, that the check is told the right list and version, and that the pages
  fit together.

All of these proofs are about values in memory. Finding the right settings, readings, sections and
neighbors in the database, and saving and sending the answers, is only tested, apart from the checks
below.

**Checked at run time,** by the database, whichever route, job or other program writes. It refuses:
- to mark a survey as sectioned if its saved sections leave a gap, overlap, are too short, run
  across a break that counts, or differ too little
- to mark it so under an earlier version of its route's settings
- to give a route breaks that are nearer to each other than its minimum
- to change, delete or add to the sections of a sectioned survey, or to take new settings that leave
  them on show
- to change or delete a reading, or to add one to a completed survey
- to complete a survey that doesn't have exactly one reading for each ten metres
- to delete, shorten or reopen a survey, or to change its route, truck, date or start
- to begin a survey that's dated later than tomorrow
- to delete an admin, unless one who was added later stays.

It doesn't check that a saved section's cuts, mean and spread agree with the readings. Whoever may
alter the tables can turn these checks off.

**Only tested:**
- Which of two close turns is kept, and the sections under drawn settings, against slow models.
- Which settings are refused. That the sections on show follow the route's settings, through drawn
  changes and crashes, and when engineers change them at the same moment.
- The sections and comparisons that are sent, for drawn pairs of surveys, starts, minimums and page
  sizes. Pages that are read as the settings change. The sheet.
- That a part's rows have each of its ten metres once, and the figures of their own readings, and that the
  list and the sheet agree, against a slow model, for drawn surveys, settings, ends and page sizes.
  That its `inside_m` add up to its road, and that no reading outside it counts in the other two.
  That asking for parts leaves the whole list as it was.
- Uploads, against a model, and that every completed survey gets its sections, through retries, races
  and crashes. That an `Idempotency-Key` begins one survey, even if its truck gets a new key.
- That a waiting survey has just one job, and that a slow write isn't undone by another and doesn't
  hold up another truck.
- Who may do what, and that nothing is saved once a key has been revoked or replaced, even by a
  request that was on its way.
- That a restore ends every key, against a model and through faults, and that a restart or an upgrade
  ends none. test/restore.py takes a real backup and restores it.
- That a date after tomorrow gets 400, and an earlier one is accepted, at drawn times.
- Which admin may remove which, against a model, from a new database and from an older one. That
  nothing a removed admin asked for is saved afterward, for each kind of write. test/handover.py
  races two copies of the built program.
- That each list takes its own `next`, and no other list's.
- That a truck can't tell what another has measured, and that a truck's key and the admin's password
  aren't logged or saved as they are.
- The largest survey, which test/largest.py runs through the built program while another truck is
  uploading, and with the most cuts, joins and breaks. Its largest parts, as a list and as a sheet.
  That no read of it goes past its CPU limit.
