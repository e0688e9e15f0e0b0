# Reviews

## 2027-01-07, of 16cb917
**I found no bug.** The first item under "For the owner to decide" comes nearest to one.

### What I tried
All of it was on the built program, with Postgres 15.
- 800 drawn surveys, 4,800 parts and 400 comparisons, against a model written for this review, with
  ties, odd minimums, breaks, the last station and small pages. Each part's list and sheet agreed.
- Odd queries, cursors, names, dates and numbers. Strangers, another truck, ended keys, repeats, an
  admin's handover, and writes straight to the database.
- Two copies that were killed 19 times, while trucks sent overlapping batches and engineers changed
  the settings and read pages. No survey was lost, doubled or wrongly sectioned.
- The largest survey: killed as it was sectioned, as 20 sheets at once, and 16 on one route under new
  settings. New settings for a route that has 2,000 surveys.

### For the owner to decide
README.md or NOTES.md names each of these, and each could hurt a user.

1. **A part can have road that's outside it, and that road counts in its figures.** This is the open
   question in NOTES.md. The ticket says that a section that runs past `from_m` or `to_m` is trimmed,
   and SPEC.md that none is shorter than the minimum. Where they clash the program doesn't trim. It
   replies 200, and nothing in the list or the sheet marks the row.
   - With the ticket's survey, `to_m=30` gives 0–30, and `from_m=30` begins with 0–40 (1.250, 0.433).
     So both districts get 0–30. Trimmed, that row would be 30–40 (2.000, 0.000).
   - With a minimum of 500 m, and 9,990 readings of 1 and then ten of 9, `from_m=99700` asks for the
     last 300 m, whose mean is 3.667. The sheet has one row of 100,000 m, with a mean of 1.008.
   - It's common. On 100 km of made-up noisy road with a minimum of 500 m, I put a district line at
     each kilometre in turn. The two parts shared road at 70 of the 99 lines, and up to 3.8 km of it.
     With a `min_difference` of 0.5 they did at 30, and up to 10.5 km.
   - A comparison does trim below the minimum. Against a baseline that begins at 30 m, the ticket's
     survey has the row 30–40.

   Should a part's end rows always be trimmed? I'd say so, since those wrong means are what the
   ticket set out to cure.
2. **A break near a survey's end is passed over,** so README.md's cure for item 1 doesn't work there.
   With the ticket's survey and `breaks_m` of `[10]`, `to_m=10` gives 0–40 and `from_m=10` begins with
   10–40.
3. **With the default settings, rough road can be hidden in a smooth section.** With a minimum of
   500 m, a kilometre each at 1, 1.1, 0.9, 3 and 9 gives 0–4,000 (1.500, 0.869) and 4,000–5,000. The
   kilometre at 3 gets no section of its own.
4. **A removed admin can still upload as any truck whose key they kept,** until that key is replaced.
   No survey can be withdrawn, so a false one stays. One dated 9999-12-31 heads its route's list.

### Slow, but not a bug
On a new database with a minimum of 10 m, I uploaded 200,000 readings of 1.5, and then 200,000 that go
1, 2, 1, 2. Comparing the second with the first took 18 to 20 s for its 200 pages. Within a minute
Postgres had analyzed the sections, and it took under 1 s. With 4,000 surveys already saved, it was
quick from the start.

## 2027-01-07, of a9cc9ae
**I found no bug.** The code is the same as in the review above, so I looked where that didn't.

### What I tried
All of it was on the built program, with Postgres 15.
- A database that went away, went silent and lost its replies to 531 commits, while four trucks
  retried and an engineer changed settings. Every refusal was a 503. Each of the 717 surveys was saved
  once, with its readings as sent, and got the same sections as a fresh upload of them.
- Upgrades from fb2b9c6 and 864d1fe with an upload under way, and a restore from a backup that was
  taken during sectioning. The sheets were unchanged, and the waiting surveys got their sections.
- Revoking or replacing a key while it sent up to 32 batches at once. That took under 0.3 s.
- 40 of the largest comparisons, parts or sheets at once, on four cores and on one. The largest survey
  on a database whose statistics were stale, both a tiny one and one of 5 million readings. New
  settings for a route of 15,000 surveys, which took 6.5 s, and two minutes to section them again.
- 60 noisy roads with 540 known steps across the mean. Each step had a cut within 20 m.
- Odd route names in a sheet's file name, misspelled and doubled fields, pages of tied and ancient
  dates, an `Idempotency-Key` sent 20 times at once, and README.md's commands and table.

### For the owner to decide
These add to the four above. Each follows the program's rules, and each could hurt a user.

1. **A very rough patch that's just under the minimum length disappears.** With a minimum of 500 m,
   take 100 km at 2, with 490 m at 12 from 50,000 m on. It gives 0–50,000 (2.000, 0.000) and
   50,000–100,000 (2.098, 0.985). With a `min_difference` of 0.5 it's one section (2.049, 0.698), and
   its change from a survey without the patch is 0.049. Only the spread hints at it, and nothing says
   where it is. A patch of 500 m gets its own section, with a mean of 12. README.md says that a turn
   near a cut is passed over, but its limits don't mention this. Should such a patch be widened to the
   minimum? That would need a cut that isn't at a turn.
2. **One false reading can hide a real step, and `min_difference` doesn't help.** With a minimum of
   500 m, 5 km at 1.5 and then 5 km at 5 is cut at 5,000 m. If a faulty profiler sends 9,999 at
   2,000 m, that's accepted, and gives 0–2,000 (1.500, 0.000) and 2,000–10,000 (16.184, 353.171). So
   3 km of good road is shown as very rough. A `min_difference` of 0.5 gives the same, and the survey
   can't be corrected or withdrawn. Should a route have a highest believable reading?
3. **Restoring a backup brings back a truck's key that was revoked since.** I took a backup, revoked
   a key, and restored as `stet doc SQL-OPERATIONS.backups` says. Sessions had ended, but the key could
   upload again. That page warns of this, but README.md says nothing about restoring.

### Slow, but not a bug
- An older copy that's left running, against README.md's advice, keeps taking jobs that it can't save.
  One small survey waited four minutes beside a new copy, and four more once the old one was stopped.
- Twenty changes to a route at once, while its largest survey's sections were being saved, held up an
  upload to another route for 8 s.
- With `STET_MEMORY=256M`, 2 of 12 of the largest sheets at once were refused, with 503 and 507.
