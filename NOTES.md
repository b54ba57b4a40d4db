# Notes

## Open questions about the spec
None.

## Rules that must always hold
1. A pass counts only for the lanes and stretches that it covered with the blade down.
2. Salt isn't counted once it has been plowed off or has worn away.
3. A road is clear only when every stretch of all its lanes is. A drift reopens it until it's plowed,
   or a later inspection finds less than the plowing depth there.
4. Handing a route to another truck never resets its waiting time.
5. Every lane that has waited longer than its class allows is listed, and no other lane is.
6. A route first met its target at the first moment after the storm when all its roads were clear.
   A later drift, inspection or storm doesn't take that away.
7. Reports that arrive late, out of order or twice give the same standing. One that contradicts
   another is refused if the two can't both count, unless they're a pass and its correction (rule 13).
8. Snow that begins after a route's target was due never changes that storm's end or due time, and
   never turns "missed" or "met late" into "met", "pending" or "snowing".
9. An inspection changes the condition of no meter outside its own lanes and stretch, and no standing
   for a time before its own.
10. An inspection that finds the plowing depth or more never ends or restarts a wait.
11. A withdrawn inspection leaves every standing as it would be if that inspection had never been
    entered, even for a past time, and even if a verdict gets worse. So the other rules here speak
    only of inspections that aren't withdrawn.
12. A withdrawal takes away nothing but the inspection that it matches.
13. When passes have the same truck, moment, road, lanes, `from_m` and `to_m`, but disagree on the
    blade, those with it down count for nothing, salt included, even for a past time, and even if a
    verdict gets worse. So the other rules here speak only of passes that aren't corrected in this way.
14. A blade-up report takes away nothing but the blade-down passes that it matches, in whatever order
    they arrive, and however often.
15. A warning changes neither the standing nor the exit status.
16. A route is "snowing" whenever snow is falling in any of its zones, however the snowfall is divided
    into reports.

## Other rules
- Neither salt nor a thaw melts snow in the estimate, since a guessed melting rate could call a road
  clear when it isn't. Only a blade or an inspection makes a lane clear, or stops its wait.
- A lane starts waiting when some stretch of it reaches its class's plowing depth, or has a drift.
- An inspected meter has the measured depth plus the snow that falls afterward, until it's next
  plowed or inspected. A pass with the blade up leaves that in force.
- An inspection that finds less than the plowing depth ends a meter's wait, and removes its earlier
  drifts. One that finds that depth or more keeps its wait and its drift, and starts a wait if it had
  none.
- An inspection neither removes nor renews salt, and doesn't change when a stretch was last plowed.
- An inspection never starts or prolongs a storm, or moves a due time. A route can be first clear at
  the moment of one, and gets no credit for any time before it.
- A withdrawal has an inspection's fields, and is refused for the same reasons. It matches an
  inspection with the same moment, road, lanes, stretch and depth, however those are written, and
  never part of one. One that matches nothing is accepted, with a warning for each line that has it.
- By rule 7, a withdrawal takes away every copy of its inspection, including one that arrives after
  it. So a withdrawal can't be undone by entering the same inspection again.
- Time with no snowfall report counts as dry. Every zone shows how far its snowfall is reported, even
  one with no roads. Temperatures don't count as such reports.
- A route's after-storm target is that all of its roads are clear at once. Clear means no drift, and
  snow below the plowing depth, and not bare pavement. So a light storm's target can be met with no
  pass.
- A route's storms are worked out from the snowfall in its zones. Snow that resumes is part of its
  last storm only if the lull is no longer than the plan's storm gap, and no longer than the route's
  own target. Otherwise it begins a new storm, however little falls. So snow that resumes exactly
  when the target is due is the same storm, if the gap allows it.
- When a new storm begins, the earlier one keeps its end and its due time. If it's missed, it stays
  so until the route is first clear, and is then met late.
- A storm that has ended may resume, and the board says "unless snow resumes", just while snow
  starting at that moment would be the same storm. One that's still snowing doesn't say so.
- What counts is when snow fell, and not when its report arrived. A late report of snow that began
  by the due time still prolongs the storm, if the gap allows it, and so can change its verdict.
- A snowfall of more than 0 mm is falling from the very moment that its period starts, whether it
  continues a storm or begins one. It has stopped at the moment that its period ends.
- Snow falls at an even rate over its report's period. A zone's periods can't overlap, apart from an
  exact repeat, since the same snow could be counted twice.
- A plow doesn't remove salt or a drift from the same moment, so salt spread behind a blade stays.
- On one meter at one moment, a plow comes before an inspection, so a deep finding behind a blade
  starts a new wait. Of two inspections only the deeper counts, and the other ends no wait and removes
  no drift. A drift from that moment stays.
- When the temperature changes, salt keeps its share of its lifetime: half of four hours becomes half
  of two. It's gone for good once it's colder than every row of the table.
- Part of a snowfall is rounded down to a trillionth of a millimeter, a depth that's shown to a
  hundredth, and salt's share of a new lifetime to a microsecond.
- Until a zone has a temperature, salt there gets the table's shortest lifetime. Of two readings for
  one moment, the colder counts.
- A lane that has waited exactly its class's time isn't overdue yet.
- Any truck's pass counts, whoever has the route. A route can't go to two trucks at the same moment.
- If any report is refused, the command prints no standing, since one that left out a drift or a
  snowfall could call a road clear when it isn't.
- The warning of later lines counts every line, including a repeat, a withdrawn inspection, its
  withdrawal and a snowfall that's still going on. It gives the date in UTC.
