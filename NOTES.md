# Notes

## Open questions about the spec
- **Does salt melt snow?** The spec gives salt a lifetime and no melting rate. So salt takes nothing
  off the snow estimate, and never makes a lane clear or stops its wait. Only a blade does.
- **Does a thaw melt snow?** The spec doesn't say so, and here it doesn't. So 49 mm that was never
  plowed in November, and 1 mm in January, make a 50 mm lane overdue, however warm it was between.
  The alternative is a melting rate in the plan, or a report that a road is bare.
- **When does a lane start waiting?** We take it to be when the snow on some stretch of it reaches
  its class's plowing depth, or when a drift is reported there, and not when it was last plowed.
- **When is a storm over?** Nobody reports that, so it's worked out for each route from the snowfall
  in its zones. Snow that resumes within the plan's storm gap is the same storm, and the route's
  after-storm target then starts again. Time with no snowfall report counts as dry, so a late
  report can change an earlier answer.
- **Should a flurry restart a target that was already missed?** It does, since any snow within the
  gap prolongs the storm. A route that was due at 10:00 and clear at 11:00 goes from "met late" to
  "met" if 0.01 mm falls at 11:55. The alternative is a least depth that counts, or to begin a new
  storm once the target is due. A gap no longer than the route's target avoids it today.
- **What is an after-storm target?** We take it to be that all of a route's roads are clear at once,
  within a time that the route sets. Clear means below the class's plowing depth and not bare
  pavement, so after a light storm a route can meet its target with no pass.

## Rules that must always hold
1. A pass counts only for the lanes and stretches that it covered with the blade down.
2. Salt isn't counted once it has been plowed off or has worn away.
3. A road is clear only when every stretch of all its lanes is. A drift reopens it until it's plowed.
4. Handing a route to another truck never resets its waiting time.
5. Every lane that has waited longer than its class allows is listed, and no other lane is.
6. A route first met its target at the first moment after the storm when all its roads were clear.
   A later drift or a later storm doesn't take that away.
7. Reports that arrive late, out of order or twice give the same standing. One that contradicts
   another is refused if the two can't both count.

## Other rules
- Snow falls at an even rate over its report's period. A zone's periods can't overlap, apart from an
  exact repeat, since the same snow could be counted twice.
- A plow doesn't remove salt or a drift from the same moment, so salt spread behind a blade stays.
- When the temperature changes, salt keeps its share of its lifetime: half of four hours becomes half
  of two. It's gone for good once it's colder than every row of the table.
- Part of a snowfall is rounded down to a trillionth of a millimeter, a depth that's shown to a
  hundredth, and salt's share of a new lifetime to a microsecond.
- Until a zone has a temperature, salt there gets the table's shortest lifetime. Of two readings for
  one moment, the colder counts.
- A lane that has waited exactly its class's time isn't overdue yet.
- Any truck's pass counts, whoever has the route. A route can't go to two trucks at the same moment.
- If any report is refused, the command prints no standing, since one that left out a drift or a
  snowfall could call a road clear when it isn't.
