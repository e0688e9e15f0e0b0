# Notes

## Open questions
None.

## Rules that must always hold
1. A survey's sections cover the surveyed route exactly, end to end, with no gaps or overlaps. That
   holds whatever the route's settings, and when they're read a page at a time. If I ask for a part,
   every ten metres that was surveyed in it is in exactly one row, and the list and the sheet have the
   same rows.
2. No section that I'm shown is shorter than the route's minimum length, unless the whole survey is.
3. Each use of the method cuts its road only where the running sum changes direction, and cuts at
   every such place unless that would make a section too short.
4. In each use of the method, the cumulative differences return exactly to zero at the end.
5. Sectioning the same readings twice under the same settings gives the same boundaries.
6. Only the truck that began a survey can add to it, and only while its key is good.
7. A reading that was accepted is never lost, changed or counted twice, and every completed survey
   gets its sections, even while other trucks are uploading.
8. A survey's sections change only by being worked out again from its readings.
9. A truck can't see what another has measured. Surveys are numbered in one sequence, so it can tell
   how many there are.
10. An admin can remove just those admins who were added before them, so no request can leave the
    service without an admin.
11. Nothing that a removed admin asks for is saved after their removal, even if it was on its way.
12. Pages that I reach by following `next`, and that all get 200, are of one list and fit together,
    with nothing skipped or repeated.
13. Two neighboring sections' shown means differ by at least `min_difference`, unless they meet at a
    break.
14. No section runs across a break that's at least the minimum length from both ends of its survey.
15. I'm never shown sections that were worked out under settings other than the route's, even if
    engineers change them at the same moment.
16. Each row of a part has the mean and the standard deviation of just the readings from its start to
    its end.
17. Asking for a part changes nothing that's saved.
18. A part's `inside_m` add up to exactly the surveyed road between `from_m` and `to_m`, and no reading
    outside it counts in an `inside_mean` or an `inside_std_dev`.
19. No sheet, part or comparison of a survey that the limits allow is refused for its CPU time.
20. A key that was revoked or replaced never works again, even after a restore that's done as README.md
    says.
21. No survey begins with a date later than tomorrow, by UTC.

## Other rules
- An admin's `role` is a number from 1, and is higher for one who was added later. Those from before
  admins had an order all have 1, so none of them can remove another. Two who are added by copies
  that start at the same time get an order, which may be either.
- Until they're removed, earlier admins can do all else that the latest can.
- A write that its admin's removal overtakes gets 401, or 503 if its body took many seconds. A login
  or a new password that's all but done may still get 200, with a token that never works.
- Starting with an engineer's name as ADMIN_NAME adds no admin, and logs a warning.
- A reading stands for the ten metres that follow its position. A survey may cover any part of a
  route, and begins at a multiple of 10 m, up to 100,000 km. That's 0 if the truck doesn't say.
- A survey has at most 200,000 readings (2,000 km). A name of a route or a truck is unique, and has
  at most 200 characters.
- A reading is from 0 to 10,000, with at most three decimal places. One with more is refused, and not
  rounded. The service doesn't know the unit, so all trucks have to use the same one.
- A survey is divided into stretches at its route's breaks, and the method cuts each about its own
  mean. If `min_difference` is above 0, it cuts each of those sections once more, about that
  section's mean. Then the two neighbors in a stretch whose shown means differ least are joined, the
  earlier of equal pairs, for as long as they differ by less than `min_difference`.
- Of two turns that are closer than the minimum length, the sharper is kept: the one where the road
  differs most between one minimum length before it and one after it. Of two that are equally sharp,
  the earlier is kept.
- Readings that equal the mean stay with the section before.
- The database needn't check a section's mean against the readings.
- A route has three settings: the minimum length, which is any whole number of metres from 1,
  `min_difference` and `breaks_m`. After any of them changes, a survey's sections get 409 until
  they've been worked out again. A survey is queued once, however often they change while it waits.
  Sending the same settings changes nothing, even with the breaks in another order.
- A route's breaks are never nearer to each other than its minimum length. `breaks_too_close` names
  the first such pair in road order, in its `error`. A 400 or a 404 comes before it, and it comes
  before `name_taken`.
- A page of sections, or of a comparison, gets 409 `sections_changed` if a setting has changed since
  the page before it was read, even if that was undone. The reader then begins again from the first
  page.
- A `next` works only on the list that it came from: the routes, the trucks, one route's surveys, one
  survey's sections, one part of those, or the comparison of one survey with one baseline. Any other
  list gives 400, whatever the settings are, but a 404 or a 409 for what's missing or isn't ready comes
  first. A `next` from a build before this rule gets 400 too, and so does one for sections or a
  comparison from a build before routes had breaks. `limit` may differ from page to page.
- Two parts are the same list if they have the same surveyed road, so one that has all of the survey
  shares its `next` with the whole list. Its rows still have the three inside figures.
- An empty `from_m` or `to_m` gets 400. A 400 for either comes before a 404 or a 409.
- A section at the end of a part is shown whole if what's left of it would be shorter than the minimum,
  unless the whole survey is. Then it's also shown whole if its trimmed mean would differ from the next
  row's by less than `min_difference`, unless they meet at a break. If both of those rows would be
  trimmed, both are shown whole.
- The spread is the population's standard deviation. It and the mean are rounded to three places,
  with a half rounded up. A comparison's change is the difference of the two rounded means.
- A batch can't leave a gap. It may repeat road that was sent before only with the same readings.
- A survey can't be completed with no readings, or at another end than its readings'. Afterward it
  takes no new ones. Surveys aren't edited or deleted, so to correct one, upload another.
- Any truck may survey any route.
- Tomorrow goes by the database's clock. The 400 for a later `surveyed_on` comes before a 404 for the
  route, and doesn't use up an `Idempotency-Key`. A request under a key that has already begun a survey
  gets that reply again, or 409, whatever its date. A survey that was saved before rule 21 keeps its
  date, and can still be completed and read.
- A truck signs an upload by sending its key, and the survey records the truck. The body isn't signed.
- There's no limit on what one truck stores.
- A truck has one key at a time. With a new key it can go on with the surveys that it began.
- The `Idempotency-Key` that begins a survey belongs to the truck, whichever key it then has, and is
  remembered for a day. Another request under it in that time gets 409.
- A comparison takes any two completed surveys of one route, and leaves out road that only one covers.
  So its first and last rows may be just part of a section.
