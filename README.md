# Snow Route Service Standing

A Stet library, with a small command, that folds snowfall, plow passes, salt and drifts into the
condition of each lane. It lists the lanes that are overdue, those that need a supervisor, and when
each route first met its after-storm target. [NOTES.md](NOTES.md) says how we read the spec.

## The command

    stet build
    tmp/main demo/plan.json demo/storm.jsonl --at 2027-01-07T09:00:00Z

That prints [demo/standing.txt](demo/standing.txt), which begins:

    2027-01-07 09:00 UTC: 1 of 3 roads clear

    Needing a supervisor:
    road      lane   route  truck  waited  overdue by
    Ridge Rd  south  hills  T3     5h 00m  4h 00m

Without `--at` it shows the present, and without a file of reports it reads standard input. `--json`
gives exact times, and every stretch of every lane. It exits with 1 if the plan or a report is
refused, naming each bad line, and with 2 for a bad option or a file that it can't read.

**The plan** is JSON, as in [demo/plan.json](demo/plan.json).

| Field | What it gives |
|-|-|
| `classes` | The depth at which a lane needs a pass, and how long it may then wait before it's overdue, and before it needs a supervisor |
| `salt_lifetimes` | How long salt lasts, from each temperature up to the next |
| `zones` | The areas that weather is reported for |
| `routes` | How soon after a storm all of a route's roads should be clear |
| `roads` | Each road's class, zone, route, length and lanes |
| `storm_gap_minutes` | The longest lull within one storm, which is 360 if it's left out |

**The reports** are a JSON object on each line, in any order, as in [demo/storm.jsonl](demo/storm.jsonl).

| `type` | Fields | Optional fields |
|-|-|-|
| `snowfall` | `zone`, `from`, `to`, `mm` | |
| `temperature` | `at`, `zone`, `celsius` | |
| `pass` | `at`, `truck`, `road`, `lanes`, `from_m`, `to_m`, `blade` (`"up"` or `"down"`) | `salt`, which is false if it's left out |
| `drift` | `at`, `road` | `lanes`, `from_m` and `to_m`, or else it covers the whole road |
| `handover` | `at`, `route`, `truck` | |

Times are RFC 3339, with any offset, and distances are whole meters from a road's start. Depths and
temperatures have up to two decimal places, and a depth is at most 100,000 mm.

## The library

[src/county.stet](src/county.stet) is the entry point, and uses no files or clock. From a module in src/:

```stet
import ./county { County }
import ./plan { Plan }
import ./reports { Report }

pub fn lanes_to_escalate(plan: Plan, reports: [Report], now: Moment) -> List<Text> {
  var county = County.new(plan)  // This may fail with a PlanError.
  for report in reports { county.record(report) }  // This may fail with a Refusal.
  county.standing(now).needing_supervisor.map(each => "{each.road}, {each.lane}")
}
```

## What's proved, and what's only tested

| Proved, for calls that return | Only tested |
|-|-|
| A pass is noted only on its own lanes and stretch, and as plowing just if its blade was down. Applying it changes every meter that it covers, and no other. | Replaying what was noted in time order, so that late or repeated reports give the same standing |
| Plowing removes a stretch's salt and its drift, and nothing else clears a drift. Salt isn't counted from the time that it's found to wear away. | Finding that time from the temperatures, and adding up a lane's salted meters |
| A road is clear just when no stretch of any lane has a drift, or an estimate of snow that reaches its plowing depth. A lane's wait runs from when the first of those stretches got that way. | The estimate of snow since a pass |
| Of a road's lanes, all that have waited longer than the class allows are picked out, and no more. Each is marked for a supervisor just if it has waited longer than that time too. | Giving each road its own class and weather, and gathering and ordering the county's list |
| A handover changes nothing that the roads' standings and the two lists are worked out from. | Which truck is shown, and that a handover leaves the after-storm verdicts alone |
| A route is first clear at the first moment from a storm's end that's outside all the waits that were found. Its target is met just if that's in time. | Finding the storms and the past waits |
| A report that's refused changes nothing. | Which plans and reports are refused, and all that the command reads and prints |

tests/model.tests compares the library with a model that steps through each minute on each meter.
test/season.py runs a winter of 2,000 roads and half a million reports through the built program,
which takes it about a second.
