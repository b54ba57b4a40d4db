# Snow Route Service Standing

A Stet library, with a small command, that folds snowfall, plow passes, salt, drifts and inspections
into the condition of each lane. It lists the lanes that are overdue, those that need a supervisor,
and when each route first met its after-storm target. [NOTES.md](NOTES.md) says how we read the spec.

The estimate has no melting, by salt or by a thaw, so snow that's never plowed carries into the next
storm. When a road has less snow than the estimate shows, or more, enter an inspection.

## The command

    stet build src/snow-routes/main.stet -o tmp/snow-routes
    tmp/snow-routes demo/plan.json demo/storm.jsonl --at 2027-01-07T09:00:00Z

That prints [demo/standing.txt](demo/standing.txt), which begins:

    2027-01-07 09:00 UTC: 1 of 3 roads clear

    Needing a supervisor:
    road      lane   route  truck  waited  overdue by
    Ridge Rd  south  hills  T3     5h 00m  4h 00m

Without `--at` it shows the present, and without a file of reports it reads standard input. `--json`
gives exact times and every stretch of every lane, and leaves out a field that has no value. It
exits with 1 if the plan or a report is refused, naming each bad line, with 2 for a bad option or a
file that it can't read, and with 101 if it can't write its output.

**Warnings** point to lines that may have been mistyped. They follow the standing, on standard error,
with or without `--json`, and change neither the standing nor the exit status. If no standing is
printed, there are none.

- Each line whose withdrawal matches no inspection anywhere in the reports is named by its number,
  whatever moment is shown.
- If any lines are dated after the moment shown, one warning gives their count, and the line number
  and date of the latest (the first such line, in a tie). A snowfall's date is its end. Expect this
  warning when `--at` looks back.

The board shows whole minutes, but verdicts go by the exact times. So a route that was due at
09:00:00 and first clear at 09:00:01 is "met late", though both are shown as 09:00.

**The plan** is JSON, as in [demo/plan.json](demo/plan.json).

| Field | What it gives |
|-|-|
| `classes` | The depth at which a lane needs a pass, and how long it may then wait before it's overdue, and before it needs a supervisor |
| `salt_lifetimes` | How long salt lasts, from each temperature up to the next |
| `zones` | The areas that weather is reported for |
| `routes` | How soon after a storm all of a route's roads should be clear |
| `roads` | Each road's class, zone, route, length and lanes |
| `storm_gap_minutes` | The longest lull within one storm, which is 360 if it's left out. A route whose target is shorter goes by that, so snow that begins after its target was due is a new storm |

**The reports** are a JSON object on each line, in any order, as in [demo/storm.jsonl](demo/storm.jsonl).

| `type` | Fields | Optional fields |
|-|-|-|
| `snowfall` | `zone`, `from`, `to`, `mm` | |
| `temperature` | `at`, `zone`, `celsius` | |
| `pass` | `at`, `truck`, `road`, `lanes`, `from_m`, `to_m`, `blade` (`"up"` or `"down"`) | `salt`, which is false if it's left out |
| `drift` | `at`, `road` | `lanes`, `from_m` and `to_m`, or else it covers the whole road |
| `inspection` | `at`, `road`, `lanes`, `from_m`, `to_m`, `mm` | |
| `withdrawal` | `at`, `road`, `lanes`, `from_m`, `to_m`, `mm`, all as in the inspection that it takes back | |
| `handover` | `at`, `route`, `truck` | |

Times are RFC 3339, with any offset, and distances are whole meters from a road's start. Depths and
temperatures have up to two decimal places, and a depth is at most 100,000 mm.

**Report dry spells as 0 mm.** Time with no snowfall report counts as dry, so a feed that has stopped
can make a storm look over, and its roads clear. The board's "Snowfall reported" shows how long each
zone has been silent, and with dry spells reported, any long silence means that reports are missing.

Its "up to", which is `reported_until` in a standing's `zones`, is the latest end of the zone's
snowfall reports that have begun by the moment shown, but never later than that moment. A zone with no
such report has none, and shows "-". A gap between two reports isn't shown.

**An inspection** corrects the estimate. Its `mm` is the deepest snow found on its lanes and stretch,
drifts included, and 0 means bare:

    {"type": "inspection", "at": "2027-01-07T08:50:00Z", "road": "Main St", "lanes": ["west"], "from_m": 3000, "to_m": 4000, "mm": 3}

Every meter that it covers then has that depth plus the snow that falls afterward, until it's next
plowed or inspected.

| It finds | A meter's wait | Its earlier drifts |
|-|-|-|
| Less than the plowing depth | Ends, until the snow reaches that depth or there's a new drift | Are removed |
| The plowing depth or more | Goes on from when it began, or else starts at the inspection | Stay |

It changes neither the salt, the last plowing, a storm's end nor a due time. At one moment a plow comes
first, only the deeper of two inspections counts, and a drift stays. So a second report for the same
moment can't lower a depth that was entered too high, unless the first is withdrawn.

The board's "inspected" column, and a lane's `inspected_m`, give the length whose depth rests on an
inspection. Just those stretches have `inspected_at` and `inspected_mm`.

**To correct a mistyped inspection,** copy it, change only its type to `withdrawal`, and then enter the
right one. Leave `at` as it is, since a withdrawal has no time of its own. Here 50 was typed for 5:

    {"type": "inspection", "at": "2027-01-07T07:00:00Z", "road": "Main St", "lanes": ["east"], "from_m": 0, "to_m": 4000, "mm": 50}
    {"type": "withdrawal", "at": "2027-01-07T07:00:00Z", "road": "Main St", "lanes": ["east"], "from_m": 0, "to_m": 4000, "mm": 50}
    {"type": "inspection", "at": "2027-01-07T07:00:00Z", "road": "Main St", "lanes": ["east"], "from_m": 0, "to_m": 4000, "mm": 5}

The withdrawn inspection counts for nothing, even in standings for past times. So a lane may go back on
a list, and a verdict may get worse. Only inspections can be withdrawn.

- A withdrawal matches an inspection with the same moment, road, lanes, stretch and depth. The time may
  have another offset, the lanes may be reordered or repeated, the stretch may run the other way, and 5
  is 5.00.
- Part of an inspection can't be withdrawn. Withdraw it all, and enter the part that was right.
- A withdrawal that matches nothing is accepted and changes nothing, and the command warns of it.
- Reports count in any order, so a withdrawal takes away every copy of its inspection, even one that's
  entered later. To undo a withdrawal, remove it from the reports.

**To correct a pass whose blade was really up,** copy it and change `blade` to `"up"`:

    {"type": "pass", "at": "2027-01-07T07:00:00Z", "truck": "T1", "road": "Main St", "lanes": ["east", "west"], "from_m": 0, "to_m": 4000, "blade": "down"}
    {"type": "pass", "at": "2027-01-07T07:00:00Z", "truck": "T1", "road": "Main St", "lanes": ["east", "west"], "from_m": 0, "to_m": 4000, "blade": "up"}

The report with the blade down then counts for nothing, even in standings for past times. Its salt goes
too, so keep `"salt": true` in the correction if the truck did spread salt.

- The two need the same truck, moment, road, lanes, `from_m` and `to_m`. The time may have another
  offset, and the lanes may be reordered or repeated, but a run the other way is another pass.
- The blade-up report wins in any order. So if that's the wrong one, entering the pass again with the
  blade down doesn't help.

**Any other wrong pass, drift or snowfall must be removed from the reports.** No report takes it back.

## The library

[snow_routes.stet](snow_routes.stet) lists what a Stet program can use. It needs no files or clock.
In your own project, run `stet add DIR county/snow_routes`, where DIR is this folder, and then:

```stet
import county/snow_routes { County, Plan, Report }

pub fn lanes_to_escalate(plan: Plan, reports: [Report], now: Moment) -> List<Text> {
  var county = County.new(plan)  // This may fail with a PlanError.
  for report in reports { county.record(report) }  // This may fail with a Refusal.
  county.standing(now).needing_supervisor.map(each => "{each.road}, {each.lane}")
}
```

`county.unmatched_withdrawals()` returns each withdrawal that matches none of the inspections recorded
so far, just as it was written, and as often. They aren't part of a standing.

## What's proved, and what's only tested

The rules below are proved of the library, from a `Plan` and its `Report`s to a `Standing`. Where
they say what an inspection or a pass does, they mean one that isn't withdrawn or corrected.

**Plans and reports**
- A plan is accepted exactly when it lists nothing twice, and has each road's class, zone and route.
- A report is accepted exactly when the plan has its place, its lanes and stretch fit the road, and it
  clashes with no snowfall or handover that's already recorded. One that's refused changes nothing.
- A pass, a drift or an inspection counts from its own time, and only on its own road, lanes and
  stretch. Arriving late or twice makes no difference to any meter.
- A pass plows exactly when its blade was down, and salts exactly when it spread salt.
- A blade-up report takes away every blade-down pass that it matches, whichever arrived first and
  however often, and nothing else. Every meter, at every moment, is as if those had never been entered.
- A blade-up report never clears a road, and reopens one only if it corrects a pass.

**Snow, salt and drifts**
- Each meter of each lane shows its last plowing, its latest inspection since then (the deepest, in a
  tie), and its first drift that hasn't been removed. [src/history.stet](src/history.stet) defines these.
- A meter's depth is what that inspection found, plus its zone's snow since. With no such inspection,
  it's the snow since the plowing. Each snowfall counts once, at an even rate.
- Each of the plan's zones is listed, in order, with the latest end of its snowfall reports that have
  begun, even dry ones, but no later than the moment shown.
- Salt counts only where a truck spread it and no plow has been since. How long it lasts is only tested.
- A road is clear exactly when no meter of any lane has a drift, or snow at its class's plowing depth
  or more. A lane's wait runs from when the first of those meters got that way.
- A drift reopens a road until every meter of the drift is plowed, or found below the plowing depth.

**Inspections and withdrawals**
- An inspection changes no meter's salt or last plowing.
- One that finds the plowing depth or more leaves its meters waiting. It never ends or restarts a
  wait, or removes a drift.
- One that finds less clears its meters, except where a drift, or a finding of the plowing depth or
  more, has the same time.
- A withdrawal is accepted exactly when the same inspection would be. It takes away every inspection
  that it matches, whichever arrived first, and nothing else.
- A withdrawn inspection leaves every meter, at every moment, as if it had never been entered.
- `unmatched_withdrawals` has every withdrawal that matches no recorded inspection, and no other.

**Overdue lanes and trucks**
- The overdue list has every lane that has waited longer than its class's `max_wait_minutes`, and no
  other. It gives when each began to wait and when it was due, earliest due first.
- The supervisor list has exactly those that have also waited longer than `supervisor_minutes`.
- Each route shows the truck of its latest handover so far. A handover changes no wait, list or verdict.

**Storms**
- A route's storms are made of the snowfalls in its roads' zones. A lull divides two storms exactly
  when it's longer than the plan's gap or the route's target. A storm that has ended "may resume"
  until its lull is longer than that.
- A route is "snowing" exactly while a snowfall of more than 0 mm is falling in one of its zones, from
  the moment that its period starts until, but not at, the moment that it ends.
- After each storm, a route is due by its own target, and is first clear at the first moment when all
  its roads were. Its verdict follows from those two times.
- Snow that begins after a route's target was due doesn't change that storm's end or due time. Nor does
  it ever turn "missed" or "met late" into "met", "pending" or "snowing".

**These are only tested:**
- All that the command reads and prints, including its warnings, that a time with another offset is the
  same moment, and that 5 is 5.00.
- When salt wears away. Some steps are proved, but not the whole way from a zone's temperatures to
  that time.
- Where a lane is cut into stretches. The proofs say what's on each meter. Tests check that the cuts
  too stay the same when reports are reordered or repeated, a later one is added, an inspection is
  entered and withdrawn, or a pass is entered and corrected.
- The reason that a refusal gives, and the order of lanes that were due at the same moment.
- That no call panics, since the proofs cover only calls that return. Overflows, indexes and lookups by
  name that the compiler can't prove safe are checked as the program runs.

| Test | What it does |
|-|-|
| tests/exact_model.tests | Compares every field of a standing with a model, on random plans, at odd times and rates, and a microsecond either side of a change. It rounds snow and salt as the library does. |
| tests/model.tests | Compares one plan with a model that steps through each minute on each meter, and needs no rounding |
| tests/counties.tests | Draws the random plans, and tries late, repeated and later reports on them, snow after a target was due, and one more inspection, withdrawal or corrected pass |
| tests/resuming_snow.tests | Tries snow that resumes before, at and after a due time, or is reported by the hour, on the demo's plan |
| tests/inspections.tests | Tries inspections that raise and lower the estimate, or tie with other reports, on the demo's plan |
| tests/withdrawals.tests | Tries withdrawals that match, nearly match or arrive first, on the demo's plan |
| tests/corrected_passes.tests | Tries blade-up reports that match, nearly match or arrive first, on the demo's plan |
| tests/extremes.tests | Looks for a panic at the largest times, depths and distances |
| src/snow-routes/main.tests | Runs the command on examples and on the random plans, and checks its warnings, output and exit status |
| test/add.sh | Adds the library to a new project, and runs a program that uses it |
| test/season.py | Runs a winter of 2,000 roads and about 725,000 reports through the built program, which takes it about a second |
