# Notes

## Rules that must always hold
1. A survey's sections cover the surveyed route exactly, end to end, with no gaps or overlaps.
2. No section that I'm shown is shorter than the route's minimum length, unless the whole survey is.
3. Two neighboring sections' shown means differ by at least `min_difference`, unless they meet at a
   break.
4. No section runs across a break that's at least the minimum length from both ends of its survey.
5. Each use of the method cuts its road only where the running sum changes direction, and at every such
   place unless that would make a section too short. That sum returns exactly to zero at the end.
6. Sectioning the same readings twice under the same settings gives the same boundaries.
7. A survey's sections change only by being worked out again from its readings. Asking for a part
   changes nothing that's saved.
8. I'm never shown sections that were worked out under settings other than the route's, even if
   engineers change them at the same moment.
9. Pages that I reach by following `next`, and that all get 200, are of one list and fit together, with
   nothing skipped or repeated.
10. Every ten metres that was surveyed between `from_m` and `to_m` is in exactly one of the part's rows,
    and their `inside_m` add up to just that road. The list and the sheet have the same rows.
11. Each row of a part has the mean and the standard deviation of just the readings from its start to
    its end. No reading outside the part counts in an `inside_mean` or an `inside_std_dev`.
12. No sheet, part or comparison of a survey that the limits allow is refused for its CPU time.
13. A reading that was accepted is never lost, changed or counted twice, and every completed survey
    gets its sections, even while other trucks are uploading.
14. No survey begins with a date later than tomorrow, by UTC.
15. Only the truck that began a survey can add to it, and only with its one current key. A key that was
    revoked or replaced never works again, even after a restore that's done as README.md says.
16. A truck can't see what another has measured. Surveys are numbered in one sequence, so it can tell
    how many there are.
17. An admin can remove just those admins who were added before them, so no request can leave the
    service without an admin.
18. Nothing that a removed admin asks for is saved after their removal, even if it was on its way.

## Other rules
### Routes and trucks
- A name of a route or a truck is unique, and has 1 to 200 characters.
- After a route's setting changes, its surveys' sections get 409 until they've been worked out again. A
  survey is queued once, however often the settings change while it waits. Sending the same breaks in
  another order isn't a change.
- `breaks_too_close` names the first such pair in road order, in its `error`. A 400 or a 404 comes
  before it, and it comes before `name_taken`.
- Any truck may survey any route, and can go on with its surveys under a new key.
- A truck signs an upload by sending its key, and the survey records the truck. The body isn't signed.

### Uploads
- A reading stands for the ten metres that follow its position. A survey may cover any part of a
  route, and begins at a multiple of 10 m, up to 100,000 km. That's 0 if the truck doesn't say.
- A survey has at most 200,000 readings (2,000 km).
- A reading is from 0 to 10,000, with at most three decimal places. One with more is refused, and not
  rounded. The service doesn't know the unit, so all trucks have to use the same one.
- A batch can't leave a gap. It may repeat road that was sent before only with the same readings.
- A survey can't be completed with no readings, or at another end than its readings'. To correct a
  survey, upload another.
- Tomorrow goes by the database's clock. The 400 for a later `surveyed_on` comes before a 404 for the
  route, and doesn't use up an `Idempotency-Key`. A date is checked only as its survey begins, and not
  as that's completed or read.
- The `Idempotency-Key` that begins a survey belongs to the truck, whichever key it then has. For a day,
  the same request under it gets the first reply, and another gets 409, whatever its date.

### Sections, parts and comparisons
- Of two turns that are closer than the minimum length, the sharper is kept: the one where the road
  differs most between one minimum length before it and one after it. Of two that are equally sharp,
  the earlier is kept.
- The spread is the population's standard deviation. It and the mean are rounded to three places,
  with a half rounded up. A comparison's change is the difference of the two rounded means.
- Whether a part's end row is trimmed goes first by rule 2, and then by rule 3. If two rows that would
  both be trimmed would then be too alike, both are shown whole.
- An empty `from_m` or `to_m` gets 400. A 400 for either comes before a 404 or a 409.
- A comparison takes any two completed surveys of one route, and leaves out road that only one covers.
  So its first and last rows may be just part of a section.

### Pages
- Each of these is a list of its own: the routes, the trucks, one route's surveys, one survey's
  sections, one part of those, and the comparison of one survey with one baseline. Two parts are the
  same list if they have the same surveyed road, so one that has all of the survey shares its `next`
  with the whole list. `limit` may differ from page to page.
- A page of sections, or of a comparison, gets 409 `sections_changed` if a setting has changed since
  the page before it was read, even if that was undone.
- The 400 for another list's `next` comes before `sections_changed`, and after a 404 or a 409 for
  what's missing or isn't ready.
- A `next` gets 400 if it's from a build that didn't tie it to its list. So does one for sections or a
  comparison from a build before routes had breaks.

### Admins
- An admin's `role` is a number from 1, and is higher for one who was added later. Those from before
  admins had an order all have 1, so none of them can remove another. Two who are added by copies
  that start at the same time get an order, which may be either.
- Until they're removed, earlier admins can do all else that the latest can.
- A write that its admin's removal overtakes gets 401, or 503 if its body took many seconds. A login
  or a new password that's all but done may still get 200, with a token that never works.
- Starting with an engineer's name as ADMIN_NAME adds no admin, and logs a warning.
