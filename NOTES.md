# Notes

## Open questions about the spec
None.

## Rules that must always hold
1. A pass counts only for the lanes and stretches that it covered with the blade down.
2. Salt isn't counted once it has been plowed off or has worn away.
3. A road is clear only when every stretch of all its lanes is. A drift reopens it until it's plowed.
4. Handing a route to another truck never resets its waiting time.
5. Every lane that has waited longer than its class allows is listed, and no other lane is.
6. A route first met its target at the first moment after the storm when all its roads were clear.
   A later drift or a later storm doesn't take that away.
7. Reports that arrive late, out of order or twice give the same standing. One that contradicts
   another is refused if the two can't both count.
8. Snow that begins after a route's target was due never changes that storm's end or due time, and
   never turns "missed" or "met late" into "met", "pending" or "snowing".

## Other rules
- Neither salt nor a thaw melts snow in the estimate, since a guessed melting rate could call a road
  clear when it isn't. Only a blade makes a lane clear, or stops its wait.
- A lane starts waiting when some stretch of it reaches its class's plowing depth, or has a drift.
- Time with no snowfall report counts as dry.
- A route's after-storm target is that all of its roads are clear at once. Clear means no drift, and
  snow below the plowing depth, and not bare pavement. So a light storm's target can be met with no
  pass.
- A route's storms are worked out from the snowfall in its zones. Snow that resumes is part of its
  last storm only if the lull is no longer than the plan's storm gap, and no longer than the route's
  own target. Otherwise it begins a new storm, however little falls. So snow that resumes exactly
  when the target is due is the same storm, if the gap allows it.
- When a new storm begins, the earlier one keeps its end and its due time. If it's missed, it stays
  so until the route is first clear, and is then met late.
- A storm that has ended may resume, and the board says "unless snow resumes", just while snow
  starting at that moment would be the same storm. One that's still snowing doesn't say so.
- What counts is when snow fell, and not when its report arrived. A late report of snow that began
  by the due time still prolongs the storm, if the gap allows it, and so can change its verdict.
- Snow falls at an even rate over its report's period. A zone's periods can't overlap, apart from an
  exact repeat, since the same snow could be counted twice.
- A plow doesn't remove salt or a drift from the same moment, so salt spread behind a blade stays.
- When the temperature changes, salt keeps its share of its lifetime: half of four hours becomes half
  of two. It's gone for good once it's colder than every row of the table.
- Part of a snowfall is rounded down to a trillionth of a millimeter, a depth that's shown to a
  hundredth, and salt's share of a new lifetime to a microsecond.
- Until a zone has a temperature, salt there gets the table's shortest lifetime. Of two readings for
  one moment, the colder counts.
- A lane that has waited exactly its class's time isn't overdue yet.
- Any truck's pass counts, whoever has the route. A route can't go to two trucks at the same moment.
- If any report is refused, the command prints no standing, since one that left out a drift or a
  snowfall could call a road clear when it isn't.
