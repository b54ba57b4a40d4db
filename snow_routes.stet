// Folds snowfall, plow passes, salt and inspections into the condition of each lane, and lists the
// lanes that have waited too long. Make a County from a Plan, record Reports in any order, and ask
// for its Standing at any moment.

pub module

import ./src/conditions
import ./src/county
import ./src/escalation
import ./src/plan
import ./src/reports
import ./src/snow
import ./src/storms
import ./src/units

pub type County = county.County

// What dispatchers set up before a storm.
pub type Plan = plan.Plan
pub type Class = plan.Class
pub type SaltLifetime = plan.SaltLifetime
pub type Route = plan.Route
pub type Road = plan.Road
pub type PlanError = plan.PlanError

// What comes in during a storm.
pub type Report = reports.Report
pub type Snowfall = reports.Snowfall
pub type Temperature = reports.Temperature
pub type Pass = reports.Pass
pub type Blade = reports.Blade
pub type Drift = reports.Drift
pub type Inspection = reports.Inspection
pub type Handover = reports.Handover
pub type Refusal = reports.Refusal

// How things stand at one moment.
pub type Standing = county.Standing
pub type OverdueLane = escalation.OverdueLane
pub type RouteStanding = county.RouteStanding
pub type StormStanding = storms.StormStanding
pub type Verdict = storms.Verdict
pub type ZoneStanding = county.ZoneStanding
pub type RoadStanding = conditions.RoadStanding
pub type LaneStanding = conditions.LaneStanding
pub type StretchStanding = conditions.StretchStanding
pub type Condition = conditions.Condition

// The quantities in their fields.
pub type Name = units.Name
pub type LaneNames = plan.LaneNames
pub type Minutes = units.Minutes
pub type Celsius = units.Celsius
pub type Millimeters = units.Millimeters
pub type PlowingDepth = plan.PlowingDepth
pub type TotalMillimeters = snow.TotalMillimeters
pub type Meters = units.Meters
pub type Length = plan.Length
