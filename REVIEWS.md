# Reviews

## 2027-01-08, at ec04982 (after withdrawals)

**No bug was found.**

### What was tried
All of it went through the built command.
- 10,000 random counties, against a model written for this review, which follows each meter in exact
  fractions. They had every kind of report, shuffled and repeated, with many ties and with withdrawals
  that match or nearly match. Depths, salt, drifts, waits, overdue lanes, trucks and verdicts all
  agreed. Leaving out the withdrawals and their inspections gave the same JSON, byte for byte.
- Other spellings of a withdrawal: `5.000`, `0.5e1`, `-0.0`, odd offsets and reordered fields.
- Odd input: repeated or unknown fields, nulls, CR LF, a byte order mark, bad UTF-8, control characters
  in a name, a last line cut short, an 80 MB line, 100,000 bad lines, and minutes from 0 to 2^63 - 1.
- A link, a folder, closed input, a full disk, a pipe that stalls for 70 s, and its own output as input.
- Size: 50,000 roads, 250,000 minutes of weather in reverse, and 200,000 inspections at one moment with
  their withdrawals. The slowest was 20,000 overlapping inspections on one unplowed lane, at 3 s.

### For the owner to decide
These follow the written rules, but could hurt a user. Each was seen with the demo plan, on 2027-01-07
UTC. "East" is Main St's lane, and "the storm" is 60 mm in the valley from 00:00 to 06:00.

1. **An inspection that's entered again after a wrong withdrawal is ignored, with no warning.** With no
   snowfall, east is found to have 40 mm at 07:00. That's withdrawn by mistake, and entered again. At
   10:00 the board says "3 of 3 roads clear", where the inspection alone calls for a supervisor. The
   withdrawal has to be removed from the reports, so a caller of the library has to build a new County.
2. **A mistyped withdrawal gives no warning.** After the storm, east is entered as 0 mm at 07:00, and
   the withdrawal says 07:00:01. At 08:00 east is still clear and on neither list, though it has 60 mm.
   The ticket asks that this be accepted. Should the command also name a line that matched nothing?
3. **A snowfall feed that stops looks like a storm that ended.** If only the storm's first hour is
   reported (10 mm), then at 10:00 all roads are clear and town's target is "met", with no pass. An
   empty file of reports also shows all roads clear. Should the board say how old a zone's weather is?
4. **A mistyped date loses a report, with no warning.** A drift on Main St at 05:00, dated 2028, leaves
   all roads clear at 08:00. Dated 2027, it calls for a supervisor. Should the command say when reports
   are later than the moment shown?
5. **Flurries can put off a target again and again.** After the storm, town is first plowed at 21:00:
   due at 09:00, "met late". Add 0.01 mm in the minute from each of 09:00, 12:00, 15:00 and 18:00, and
   it's due at 21:01 and "met". Should it take some least depth to prolong a storm?
6. **On the hour, hourly snowfall reports show a storm as ended.** Give the storm as six reports of
   10 mm. At 00:59:59 and 01:00:01 town is "snowing", but `--at` 01:00:00 says "met (unless snow
   resumes)". Given as one report, it's "snowing" then too. Someone who looks back is likely to ask
   for a whole hour.
7. **A temperature never goes stale.** With one reading, of 5 °C on November 1, salt spread at 07:00
   still counts at 10:30. With no reading it gets the shortest lifetime, and is gone by then.

The owner has already settled two more, which behave as README.md says: old snow never melts, and a
route that's a second late shows the same minute for "due" and "first clear".
