# Notes

## Open questions
- **Which cut gives way when two turns are closer than the minimum length?** The spec doesn't say.
  The sharper turn is kept: the one where the road differs most between one minimum length before
  it and one after it. Of two that are equally sharp, the earlier is kept. Taking turns in road order
  instead would let a blip push aside the real change just after it.
- **Should sections that are alike be merged, or a step on one side of the mean be cut?** Neither is
  done, since the spec cuts just where the running sum changes direction. So noise about the route's
  mean gives many sections of near the minimum length, and a step from rough to rougher gives no cut.
- **Does "signs its uploads" ask for a signature of the body?** It's taken to mean that each truck
  sends a key of its own, and that each survey records its truck. The body isn't signed.

## Rules that must always hold
1. A survey's sections cover the surveyed route exactly, end to end, with no gaps or overlaps.
2. No section that I'm shown is shorter than the route's minimum length, unless the whole survey is.
3. The road is cut only where the running sum changes direction, and is cut at every such place
   unless that would make a section too short.
4. The cumulative differences return exactly to zero at the end of the route.
5. Sectioning the same readings twice gives the same boundaries.
6. Only the truck that began a survey can add to it, and only while its key is good.
7. A reading that was accepted is never lost, changed or counted twice, and every completed survey
   gets its sections.
