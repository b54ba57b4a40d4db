# Reviews

## 2027-01-08, at ec04982 (after withdrawals)

**No bug was found.**

### What was tried
All of it went through the built command.
- 10,000 random counties, against a model written for this review, which follows each meter in exact
  fractions. They had every kind of report, shuffled and repeated, with many ties and with withdrawals
  that match or nearly match. Depths, salt, drifts, waits, overdue lanes, trucks and verdicts all
  agreed. Leaving out the withdrawals and their inspections gave the same JSON, byte for byte.
- Other spellings of a withdrawal: `5.000`, `0.5e1`, `-0.0`, odd offsets and reordered fields.
- Odd input: repeated or unknown fields, nulls, CR LF, a byte order mark, bad UTF-8, control characters
  in a name, a last line cut short, an 80 MB line, 100,000 bad lines, and minutes from 0 to 2^63 - 1.
- A link, a folder, closed input, a full disk, a pipe that stalls for 70 s, and its own output as input.
- Size: 50,000 roads, 250,000 minutes of weather in reverse, and 200,000 inspections at one moment with
  their withdrawals. The slowest was 20,000 overlapping inspections on one unplowed lane, at 3 s.

### For the owner to decide
These follow the written rules, but could hurt a user. Each was seen with the demo plan, on 2027-01-07
UTC. "East" is Main St's lane, and "the storm" is 60 mm in the valley from 00:00 to 06:00.

1. **An inspection that's entered again after a wrong withdrawal is ignored, with no warning.** With no
   snowfall, east is found to have 40 mm at 07:00. That's withdrawn by mistake, and entered again. At
   10:00 the board says "3 of 3 roads clear", where the inspection alone calls for a supervisor. The
   withdrawal has to be removed from the reports, so a caller of the library has to build a new County.
2. **A mistyped withdrawal gives no warning.** After the storm, east is entered as 0 mm at 07:00, and
   the withdrawal says 07:00:01. At 08:00 east is still clear and on neither list, though it has 60 mm.
   The ticket asks that this be accepted. Should the command also name a line that matched nothing?
3. **A snowfall feed that stops looks like a storm that ended.** If only the storm's first hour is
   reported (10 mm), then at 10:00 all roads are clear and town's target is "met", with no pass. An
   empty file of reports also shows all roads clear. Should the board say how old a zone's weather is?
4. **A mistyped date loses a report, with no warning.** A drift on Main St at 05:00, dated 2028, leaves
   all roads clear at 08:00. Dated 2027, it calls for a supervisor. Should the command say when reports
   are later than the moment shown?
5. **Flurries can put off a target again and again.** After the storm, town is first plowed at 21:00:
   due at 09:00, "met late". Add 0.01 mm in the minute from each of 09:00, 12:00, 15:00 and 18:00, and
   it's due at 21:01 and "met". Should it take some least depth to prolong a storm?
6. **On the hour, hourly snowfall reports show a storm as ended.** Give the storm as six reports of
   10 mm. At 00:59:59 and 01:00:01 town is "snowing", but `--at` 01:00:00 says "met (unless snow
   resumes)". Given as one report, it's "snowing" then too. Someone who looks back is likely to ask
   for a whole hour.
7. **A temperature never goes stale.** With one reading, of 5 °C on November 1, salt spread at 07:00
   still counts at 10:30. With no reading it gets the shortest lifetime, and is gone by then.

The owner has already settled two more, which behave as README.md says: old snow never melts, and a
route that's a second late shows the same minute for "due" and "first clear".

## 2027-01-08, at 679768e (a second look, where the first didn't)

**No bug was found.**

### What was tried
- The board: for 5,000 random sets of reports on the demo plan, at odd seconds and across New Year,
  every cell agreed with one worked out separately from the JSON. Wide and accented names line up.
- Plans that are empty, doubled, or have missing, null, unknown or out-of-range fields. Missing, extra
  and swapped arguments. Two reports on one line, an array of them, and a plan given as reports.
- 30 spellings of a time, in a report and in `--at`: leap days and seconds, impossible dates, no offset,
  nanoseconds, numbers, and the years 0 to 9999.
- The library, from another project: README.md's example, standings between reports, going on after a
  refusal, a copied County, and plans, reports and standings written as JSON and read back.
- A file of reports that changes while it's read. Replaced, deleted or added to, it gives the standing
  of the file as it was. Cut short, it exits with 2 and prints no standing.
- Size: 1,000 zones, 5,000 routes, 3,600 storms, and 900,000 passes of about 10 m on one lane each took
  under 9 s. The slowest, at 25 s, was a winter of snowfall by the minute with 500 routes that each cross
  all 10 zones. With 100 routes that each cross 3, it took 2 s.

### For the owner to decide
These too follow the written rules, but could hurt a user. The plan, the day and "the storm" are as
above, and the numbers go on from there.

8. **A wrong pass can't be taken back by any report.** After the storm, Mill Ln is plowed at 07:00, and
   a pass on Main St at 07:00 is reported with the blade down when it was up. Entering it again with the
   blade up changes nothing: at 09:01 all roads are clear, and town is "met". Finding 60 mm at 07:05
   reopens Main St, but town stays "met", and at 09:01 no supervisor is called. Without the wrong pass,
   town is "missed" and both lanes have waited 7 hours. Should passes be withdrawable too?
9. **A snowfall whose end is mistyped is spread thin, with no warning.** Give the storm a `to` in 2028.
   At 10:00 all roads are clear, with 0.06 mm in the valley, and town is "snowing". The valley's next
   snowfall is then refused as an overlap. Should a snowfall's period have a longest length?
10. **One small fault in any report hides the whole county's board.** A pass that ends at 4001 m on
    Main St's 4000, a drift at one spot (100-100 m), or November's handover entered as both "T1" and
    "t1" each leaves no standing until the reports are edited. So does a gauge that revises the storm
    to 65 mm. The line is named, but a feed could do this mid-storm. Should there be an option to show
    the board anyway, marked as incomplete?
11. **Editing the plan rewrites past verdicts, and README.md doesn't warn of it.** After the storm,
    Mill Ln is plowed at 07:00 and Main St at 12:00, so town is "met late". Move Main St to hills, and
    on January 20 that storm shows town as "met". Or plow both at 08:30, for "met", and later add a
    local valley road to town: that storm is now "missed", and the new road has waited 307 hours.
12. **A dusting in one zone puts off the target for a route's roads in another.** Put Ridge Rd on town.
    After the storm, the valley's roads are first plowed at 21:00: due at 09:00, "met late". Add 1 mm on
    the ridge from 00:00 to 20:00, and it's due at 23:00 and "met". This is like 5, but the valley has
    had no snow since 06:00.
13. **A route can miss its target though every road was plowed in time.** After the storm, Main St is
    plowed at 06:30 and Mill Ln at 07:30. A 10 m drift on east at 07:00 leaves town "missed" at 09:01,
    since its roads were never all clear at once. The owner chose that rule, but may not have had this
    case in mind.
