# Snow Route Service Standing

During a storm, a road that was plowed two hours ago may already need another pass. This program
tells a county's dispatchers which lanes have waited too long for a plow, which need a supervisor, and
whether each route was clear in time after a storm.

You give it a **plan**, which lists the county's roads and the service that each should get, and
**reports** of what has happened, such as snowfall, plow passes and drifts. It estimates the snow and
salt on every lane, and gives you the county's **standing** at any moment. It's a Stet library, with a
small command.

## Try it

Run these two commands in this folder:

    stet build src/snow-routes/main.stet -o tmp/snow-routes
    tmp/snow-routes demo/plan.json demo/storm.jsonl --at 2027-01-07T09:00:00Z

The second prints the standing of a county with three roads, three hours after a storm:

    2027-01-07 09:00 UTC: 1 of 3 roads clear

    Needing a supervisor:
    road      lane   route  truck  waited  overdue by
    Ridge Rd  south  hills  T3     5h 00m  4h 00m

    Overdue lanes:
    road      lane   route  truck  waited  overdue by
    Ridge Rd  south  hills  T3     5h 00m  4h 00m
    Main St   west   town   T1     1h 15m  0h 15m

    After-storm targets:
    route  truck  storm ended       due               first clear       verdict
    town   T1     2027-01-07 06:00  2027-01-07 09:00  2027-01-07 06:50  met (unless snow resumes)
    hills  T3     2027-01-07 06:00  2027-01-07 10:00  -                 pending (unless snow resumes)

    Snowfall reported:
    zone    up to             silent for
    valley  2027-01-07 06:00  3h 00m
    ridge   2027-01-07 06:00  3h 00m

    All lanes:
    road      lane   condition  snow   salted  inspected  needs a pass at
    Main St   east   clear      0 mm   4000 m  -          -
    Main St   west   drifted    0 mm   -       -          3200-3600 m
    Mill Ln   both   clear      0 mm   -       -          -
    Ridge Rd  north  clear      0 mm   -       -          -
    Ridge Rd  south  snowy      60 mm  4500 m  -          0-2500 m

This layout is called the board. It shows that a plow missed the first 2500 m of Ridge Rd's south lane,
which has now waited five hours. The town route met its target at 06:50, though a drift has since
reopened Main St.

## What the board means

A lane is **clear** when no part of it has a drift, or snow as deep as its class's plowing depth. So
clear doesn't mean bare, and a light storm's target can be met with no pass. A lane that isn't clear
is **drifted** if it has a drift, and otherwise **snowy**. A road is clear only when all its lanes are.

A lane starts to wait when some stretch of it stops being clear, and only a plow or an inspection ends
that wait. It's **overdue** once it has waited longer than its class allows, and it **needs a
supervisor** once it has waited longer than its class's second limit. Exactly that long is still in
time.

A route's **target** is to have all its roads clear at once, within a set time of a storm's end. The
route gets one of these verdicts for each storm.

| Verdict | What it means |
|-|-|
| snowing | Snow is falling in one of the route's zones, so its time hasn't started to run. |
| pending | The route hasn't been clear since the storm ended, but there's still time. |
| missed | The route hasn't been clear since the storm ended, and its time is up. This stays, even through later storms, until the route is clear, and then becomes "met late". |
| met | The route was clear by the time that it was due. A later drift or storm doesn't undo that. |
| met late | The route was first clear after it was due. |

Snow that resumes is part of the same storm if the lull was no longer than the plan's storm gap, and
no longer than the route's target. The target then runs from the storm's new end. While that could
still happen to a storm that has ended, the board adds "unless snow resumes" to its verdict.

"Snowfall reported" shows how long each zone has been silent. Its "up to" is the latest end of the
zone's snowfall reports that have begun, but is never later than the moment shown. A zone with no such
report shows "-". The "salted" column gives the length of a lane whose salt still works, and
"inspected" gives the length whose depth rests on an inspection.

## Writing a plan

A plan is a JSON file, such as [demo/plan.json](demo/plan.json).

| Field | What it gives |
|-|-|
| `classes` | Each class of road has a plowing depth, at which a lane needs a pass. It also says how long a lane may then wait before it's overdue, and before it needs a supervisor. |
| `salt_lifetimes` | Each row says how long salt lasts, from its temperature up to the next row's. |
| `zones` | These are the areas that weather is reported for. |
| `routes` | Each route is a group of roads, and says how soon after a storm they should all be clear. |
| `roads` | Each road has a class, a zone, a route, a length and lanes. |
| `storm_gap_minutes` | This is the storm gap, which is 360 if it's left out. |

## Writing reports

Reports are JSON objects, one on each line and in any order, as in [demo/storm.jsonl](demo/storm.jsonl).

| `type` | Fields | Optional fields |
|-|-|-|
| `snowfall` | `zone`, `from`, `to`, `mm` | |
| `temperature` | `at`, `zone`, `celsius` | |
| `pass` | `at`, `truck`, `road`, `lanes`, `from_m`, `to_m`, `blade` (`"up"` or `"down"`) | `salt`, which is false if it's left out |
| `drift` | `at`, `road` | `lanes`, `from_m` and `to_m`, or else it covers the whole road |
| `inspection` | `at`, `road`, `lanes`, `from_m`, `to_m`, `mm` | |
| `withdrawal` | `at`, `road`, `lanes`, `from_m`, `to_m`, `mm`, all as in the inspection that it takes back | |
| `handover` | `at`, `route`, `truck` | |

Times are RFC 3339, with any offset, and distances are whole meters from a road's start. Depths and
temperatures have up to two decimal places, and a depth is at most 100,000 mm.

A snowfall is spread evenly over its period. Report dry spells as 0 mm, so that any long silence on
the board means that reports are missing. A pass with the blade down removes the snow, the drifts and
the earlier salt on just the lanes and stretch that it covered. A handover gives a route to a truck.

### Correcting the estimate

When a road has less snow than the estimate shows, or more, enter an inspection. Its `mm` is the
deepest snow found on its lanes and stretch, drifts included, and 0 means bare:

    {"type": "inspection", "at": "2027-01-07T08:50:00Z", "road": "Main St", "lanes": ["west"], "from_m": 3000, "to_m": 4000, "mm": 3}

Every meter that it covers then has that depth plus the snow that falls afterward, until it's next
plowed or inspected.

| It finds | A meter's wait | Its earlier drifts |
|-|-|-|
| Less than the plowing depth | Ends, until the snow reaches that depth or there's a new drift | Are removed |
| The plowing depth or more | Goes on from when it began, or else starts at the inspection | Stay |

It changes neither the salt, the last plowing, a storm's end nor a due time. At one moment a plow comes
first, only the deeper of two inspections counts, and a drift stays. So a second report for the same
moment can't lower a depth that was entered too high, unless the first is withdrawn.

### Correcting an inspection

Copy the mistyped inspection, change only its type to `withdrawal`, and then enter the right one. Leave
`at` as it is, since a withdrawal has no time of its own. Here 50 was typed for 5:

    {"type": "inspection", "at": "2027-01-07T07:00:00Z", "road": "Main St", "lanes": ["east"], "from_m": 0, "to_m": 4000, "mm": 50}
    {"type": "withdrawal", "at": "2027-01-07T07:00:00Z", "road": "Main St", "lanes": ["east"], "from_m": 0, "to_m": 4000, "mm": 50}
    {"type": "inspection", "at": "2027-01-07T07:00:00Z", "road": "Main St", "lanes": ["east"], "from_m": 0, "to_m": 4000, "mm": 5}

The withdrawn inspection counts for nothing, even in standings for past times. So a lane may go back on
a list, and a verdict may get worse. Only inspections can be withdrawn.

- A withdrawal matches an inspection with the same moment, road, lanes, stretch and depth. The time may
  have another offset, the lanes may be reordered or repeated, the stretch may run the other way, and 5
  is 5.00.
- Part of an inspection can't be withdrawn. Withdraw it all, and enter the part that was right.
- A withdrawal that matches nothing is accepted and changes nothing, and the command warns of it.
- Reports count in any order, so a withdrawal takes away every copy of its inspection, even one that's
  entered later. To undo a withdrawal, remove it from the reports.

### Correcting a pass

If a pass's blade was really up, copy its report and change `blade` to `"up"`:

    {"type": "pass", "at": "2027-01-07T07:00:00Z", "truck": "T1", "road": "Main St", "lanes": ["east", "west"], "from_m": 0, "to_m": 4000, "blade": "down"}
    {"type": "pass", "at": "2027-01-07T07:00:00Z", "truck": "T1", "road": "Main St", "lanes": ["east", "west"], "from_m": 0, "to_m": 4000, "blade": "up"}

The report with the blade down then counts for nothing, even in standings for past times. Its salt goes
too, so keep `"salt": true` in the correction if the truck did spread salt.

- The two need the same truck, moment, road, lanes, `from_m` and `to_m`. The time may have another
  offset, and the lanes may be reordered or repeated, but a run the other way is another pass.
- The blade-up report wins in any order. So if that's the wrong one, entering the pass again with the
  blade down doesn't help.

## Running the command

    snow-routes PLAN [REPORTS] [--at TIME] [--json]

Without `--at` it shows the present, and without a file of reports it reads standard input.

With `--json` it gives exact times and every stretch of every lane, and leaves out any field that has
no value. There the board's "up to" is a zone's `reported_until`, and "inspected" is a lane's
`inspected_m`. Only the stretches that make up that length have `inspected_at` and `inspected_mm`.

If the plan or any report is refused, the command says why, naming each bad line, and exits with 1. It
exits with 2 for a bad option or a file that it can't read, and with 101 if it can't write its output.

**Warnings** point to lines that may have been mistyped. They follow the standing, on standard error,
with or without `--json`, and change neither the standing nor the exit status. If no standing is
printed, there are none.

- Each line whose withdrawal matches no inspection anywhere in the reports is named by its number,
  whatever moment is shown.
- If any lines are dated after the moment shown, one warning gives their count, and the line number
  and date of the latest (the first such line, in a tie). A snowfall's date is its end.

## Using the library

[snow_routes.stet](snow_routes.stet) lists what a Stet program can use. It needs no files or clock.
In your own project, run `stet add DIR county/snow_routes`, where DIR is this folder, and then:

```stet
import county/snow_routes { County, Plan, Report }

pub fn lanes_to_escalate(plan: Plan, reports: [Report], now: Moment) -> List<Text> {
  var county = County.new(plan)  // This may fail with a PlanError.
  for report in reports { county.record(report) }  // This may fail with a Refusal.
  county.standing(now).needing_supervisor.map(each => "{each.road}, {each.lane}")
}
```

`county.unmatched_withdrawals()` returns each withdrawal that matches none of the inspections recorded
so far, just as it was written, and as often. They aren't part of a standing.

## Limits

The estimate knows only what it's told.
- Neither salt nor a thaw melts any snow, since a guessed rate could call a road clear when it isn't.
  So snow that's never plowed carries into the next storm, unless an inspection corrects it.
- Time with no snowfall report counts as dry, so a feed that has stopped can make a storm look over,
  and its roads clear. The board shows a zone that has gone silent, but not a gap between two reports.
- A temperature holds until the next, however old it is.

A verdict may not be the one that you expect.
- Editing the plan rewrites past verdicts, since every standing is worked out from the plan that you
  give it.
- Any snow, however light and in any of a route's zones, can prolong its storm and put off its target.
- A target needs all of a route's roads clear at once, so a small drift can make it miss, even if each
  road was plowed in time.
- The board shows whole minutes, but verdicts go by the exact times. So a route that was due at
  09:00:00 and first clear at 09:00:01 is "met late", though both are shown as 09:00.

Only some mistakes can be corrected or pointed out.
- Apart from the two corrections above, no report takes another back. Any other wrong pass, drift or
  snowfall has to be removed from the reports.
- One refused report leaves the command with no standing to print, since a standing that left out a
  drift or a snowfall could call a road clear when it isn't.
- A mistyped blade-up correction is another pass, and gets no warning.
- A snowfall that's still going on gets the warning of later lines. So do the later reports when `--at`
  looks back.

## What's proved

The rules below are proved of the library, from a `Plan` and its `Report`s to a `Standing`. Where
they say what an inspection or a pass does, they mean one that isn't withdrawn or corrected.

**Plans and reports**
- A plan is accepted exactly when it lists nothing twice, and has each road's class, zone and route.
- A report is accepted exactly when the plan has its place, its lanes and stretch fit the road, and it
  clashes with no snowfall or handover that's already recorded. One that's refused changes nothing.
- A pass, a drift or an inspection counts from its own time, and only on its own road, lanes and
  stretch. Arriving late or twice makes no difference to any meter.
- A pass plows exactly when its blade was down, and salts exactly when it spread salt.
- A blade-up report takes away every blade-down pass that it matches, whichever arrived first and
  however often, and nothing else. Every meter, at every moment, is as if those had never been entered.
- A blade-up report never clears a road, and reopens one only if it corrects a pass.

**Snow, salt and drifts**
- Each meter of each lane shows its last plowing, its latest inspection since then (the deepest, in a
  tie), and its first drift that hasn't been removed. [src/history.stet](src/history.stet) defines these.
- A meter's depth is what that inspection found, plus its zone's snow since. With no such inspection,
  it's the snow since the plowing. Each snowfall counts once, at an even rate.
- Each of the plan's zones is listed, in order, with the latest end of its snowfall reports that have
  begun, even dry ones, but no later than the moment shown.
- Salt counts only where a truck spread it and no plow has been since. How long it lasts is only tested.
- A road is clear exactly when no meter of any lane has a drift, or snow at its class's plowing depth
  or more. A lane's wait runs from when the first of those meters got that way.
- A drift reopens a road until every meter of the drift is plowed, or found below the plowing depth.

**Inspections and withdrawals**
- An inspection changes no meter's salt or last plowing.
- One that finds the plowing depth or more leaves its meters waiting. It never ends or restarts a
  wait, or removes a drift.
- One that finds less clears its meters, except where a drift, or a finding of the plowing depth or
  more, has the same time.
- A withdrawal is accepted exactly when the same inspection would be. It takes away every inspection
  that it matches, whichever arrived first, and nothing else.
- A withdrawn inspection leaves every meter, at every moment, as if it had never been entered.
- `unmatched_withdrawals` has every withdrawal that matches no recorded inspection, and no other.

**Overdue lanes and trucks**
- The overdue list has every lane that has waited longer than its class's `max_wait_minutes`, and no
  other. It gives when each began to wait and when it was due, earliest due first.
- The supervisor list has exactly those that have also waited longer than `supervisor_minutes`.
- Each route shows the truck of its latest handover so far. A handover changes no wait, list or verdict.

**Storms**
- A route's storms are made of the snowfalls in its roads' zones. A lull divides two storms exactly
  when it's longer than the plan's gap or the route's target. A storm that has ended "may resume"
  until its lull is longer than that.
- A route is "snowing" exactly while a snowfall of more than 0 mm is falling in one of its zones, from
  the moment that its period starts until, but not at, the moment that it ends.
- After each storm, a route is due by its own target, and is first clear at the first moment when all
  its roads were. Its verdict follows from those two times.
- Snow that begins after a route's target was due doesn't change that storm's end or due time. Nor does
  it ever turn "missed" or "met late" into "met", "pending" or "snowing".

## What's only tested

- All that the command reads and prints is only tested. That includes its warnings, that a time with
  another offset is the same moment, and that 5 is 5.00.
- The time when salt wears away is only tested. Some steps are proved, but not the whole way from a
  zone's temperatures to that time.
- The proofs say what's on each meter, but not where a lane is cut into stretches. Tests check that the
  cuts too stay the same when reports are reordered or repeated, a later one is added, an inspection is
  entered and withdrawn, or a pass is entered and corrected.
- Only tests check the reason that a refusal gives, the order of lanes that were due at the same
  moment, and how often an unmatched withdrawal is listed.
- The proofs cover only calls that return, so it's the tests that look for panics. Overflows, indexes
  and lookups by name that the compiler can't prove safe are checked as the program runs.

## Checking it yourself

Run `stet prove --thorough` for the proofs, and `stet test --thorough --scripts` for the tests. The
proved promises are the claims on the code and the rules in [src/rules](src/rules), and
[src/proofs](src/proofs) has the steps that prove them. A module's own tests are beside it, and these
tests cover the whole program.

| Test | What it does |
|-|-|
| tests/exact_model.tests | It compares every field of a standing with a model, on random plans, at odd times and rates, and a microsecond either side of a change. It rounds snow and salt as the library does. |
| tests/model.tests | It compares one plan with a model that steps through each minute on each meter, and needs no rounding. |
| tests/rules.tests | On random plans, it tries late, repeated and later reports, snow after a target was due, and one more inspection, withdrawal or corrected pass. |
| tests/resuming_snow.tests | It tries snow that resumes before, at and after a due time, or is reported by the hour. |
| tests/inspections.tests | It tries inspections that raise and lower the estimate, or tie with other reports. |
| tests/withdrawals.tests | It tries withdrawals that match, nearly match or arrive first. |
| tests/corrected_passes.tests | It tries blade-up reports that match, nearly match or arrive first. |
| tests/extremes.tests | It looks for a panic at the largest times, depths and distances, and in damaged reports. |
| src/snow-routes/main.tests | It runs the command on examples, and checks its output, its refusals and its exit status. |
| src/snow-routes/warnings.tests | It runs the command on examples and on random plans, and checks its warnings. |
| test/run.sh | It runs the built program on the demo, and with its output closed. |
| test/add.sh | It adds the library to a new project, and runs a program that uses it. |
| test/season.py | It runs a winter of 2,000 roads and about 725,000 reports through the built program, which takes about a second. |
