# Notes

## Rules that must always hold
1. A pass counts only for the lanes and stretches that it covered with the blade down.
2. Salt isn't counted once it has been plowed off or has worn away.
3. A road is clear only when every stretch of all its lanes is. A drift reopens it until it's plowed,
   or a later inspection finds less than the plowing depth there.
4. Handing a route to another truck never resets its waiting time.
5. Every lane that has waited longer than its class allows is listed, and no other lane is.
6. A route first met its target at the first moment after the storm when all its roads were clear.
   A later drift, inspection or storm doesn't take that away.
7. Reports that arrive late, out of order or twice give the same standing. One that contradicts
   another is refused if the two can't both count, unless they're a pass and its correction (rule 12).
8. Snow that begins after a route's target was due never changes that storm's end or due time, and
   never turns "missed" or "met late" into "met", "pending" or "snowing".
9. An inspection changes the condition of no meter outside its own lanes and stretch, and no standing
   for a time before its own.
10. An inspection that finds the plowing depth or more never ends or restarts a wait.
11. A withdrawal takes away the inspections that have its moment, road, lanes, stretch and depth, and
    nothing else.
12. A blade-up report takes away the blade-down passes that have its truck, moment, road, lanes,
    `from_m` and `to_m`, with their salt, and nothing else.
13. What rules 11 and 12 take away leaves every standing as if it had never been entered, in whatever
    order the reports arrive, and however often. That holds even for a past time, and even if a verdict
    gets worse. So the other rules here speak only of the inspections and passes that are left.
14. A warning changes neither the standing nor the exit status.
15. A route is "snowing" whenever snow is falling in any of its zones, however the snowfall is divided
    into reports.

## Other rules
- Whether snow resumes a storm goes by when it fell, and not by how much fell or when it was reported.
  So if the plan's gap allows it, snow that begins up to the very moment when the target is due
  prolongs the storm, and a late report of it can change the verdict.
- A zone's snowfall periods can't overlap, apart from an exact repeat, since the same snow could be
  counted twice.
- A plow doesn't remove salt or a drift from the same moment, so salt spread behind a blade stays.
- When the temperature changes, salt keeps its share of its lifetime: half of four hours becomes half
  of two. It's gone for good once it's colder than every row of the table.
- Until a zone has a temperature, salt there gets the table's shortest lifetime. Of two readings for
  one moment, the colder counts.
- Part of a snowfall is rounded down to a trillionth of a millimeter, a depth that's shown to a
  hundredth, and salt's share of a new lifetime to a microsecond.
- Any truck's pass counts, whoever has the route. A route can't go to two trucks at the same moment.
- The warning of later lines counts every line, including a repeat, a withdrawn inspection, its
  withdrawal and a snowfall that's still going on. It gives the date in UTC.
