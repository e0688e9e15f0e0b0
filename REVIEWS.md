# Reviews

## 2027-01-07, of 16cb917
**I found no bug.** The first item under "For the owner to decide" comes nearest to one.

### What I tried
All of it was on the built program, with Postgres 15.
- 800 drawn surveys, 4,800 parts and 400 comparisons, against a model written for this review, with
  ties, odd minimums, breaks, the last station and small pages. Each part's list and sheet agreed.
- Odd queries, cursors, names, dates and numbers. Strangers, another truck, ended keys, repeats, an
  admin's handover, and writes straight to the database.
- Two copies that were killed 19 times, while trucks sent overlapping batches and engineers changed
  the settings and read pages. No survey was lost, doubled or wrongly sectioned.
- The largest survey: killed as it was sectioned, as 20 sheets at once, and 16 on one route under new
  settings. New settings for a route that has 2,000 surveys.

### For the owner to decide
README.md or NOTES.md names each of these, and each could hurt a user.

1. **A part can have road that's outside it, and that road counts in its figures.** This is the open
   question in NOTES.md. The ticket says that a section that runs past `from_m` or `to_m` is trimmed,
   and SPEC.md that none is shorter than the minimum. Where they clash the program doesn't trim. It
   replies 200, and nothing in the list or the sheet marks the row.
   - With the ticket's survey, `to_m=30` gives 0–30, and `from_m=30` begins with 0–40 (1.250, 0.433).
     So both districts get 0–30. Trimmed, that row would be 30–40 (2.000, 0.000).
   - With a minimum of 500 m, and 9,990 readings of 1 and then ten of 9, `from_m=99700` asks for the
     last 300 m, whose mean is 3.667. The sheet has one row of 100,000 m, with a mean of 1.008.
   - It's common. On 100 km of made-up noisy road with a minimum of 500 m, I put a district line at
     each kilometre in turn. The two parts shared road at 70 of the 99 lines, and up to 3.8 km of it.
     With a `min_difference` of 0.5 they did at 30, and up to 10.5 km.
   - A comparison does trim below the minimum. Against a baseline that begins at 30 m, the ticket's
     survey has the row 30–40.

   Should a part's end rows always be trimmed? I'd say so, since those wrong means are what the
   ticket set out to cure.
2. **A break near a survey's end is passed over,** so README.md's cure for item 1 doesn't work there.
   With the ticket's survey and `breaks_m` of `[10]`, `to_m=10` gives 0–40 and `from_m=10` begins with
   10–40.
3. **With the default settings, rough road can be hidden in a smooth section.** With a minimum of
   500 m, a kilometre each at 1, 1.1, 0.9, 3 and 9 gives 0–4,000 (1.500, 0.869) and 4,000–5,000. The
   kilometre at 3 gets no section of its own.
4. **A removed admin can still upload as any truck whose key they kept,** until that key is replaced.
   No survey can be withdrawn, so a false one stays. One dated 9999-12-31 heads its route's list.

### Slow, but not a bug
On a new database with a minimum of 10 m, I uploaded 200,000 readings of 1.5, and then 200,000 that go
1, 2, 1, 2. Comparing the second with the first took 18 to 20 s for its 200 pages. Within a minute
Postgres had analyzed the sections, and it took under 1 s. With 4,000 surveys already saved, it was
quick from the start.
