#!/bin/sh
# Adds the library to a new project, as README.md says to, and runs a program there that uses it.
set -eu
library=$(cd "$(dirname "$0")/.." && pwd)
project=$(mktemp -d)
trap 'rm -rf "$project"' EXIT
cd "$project"

stet new . tool empty > /dev/null
stet add "$library" county/snow_routes
cp "$library/demo/plan.json" src/

cat > src/main.stet <<'END'
import json
import time
import county/snow_routes { County, Plan, Report }

const plan_json: [u8] = embed "plan.json"

fn main() {
  var county = County.new(json.decode_strict<Plan>(plan_json))
  drift = `{"type": "drift", "at": "2027-01-07T06:00:00Z", "road": "Main St", "lanes": ["west"]}`
  county.record(json.decode_strict<Report>(drift))

  now = time.parse("2027-01-07T09:00:00Z") else panic("it's a time")
  for each in county.standing(now).needing_supervisor { Console.print("{each.road}, {each.lane}") }
}
END

stet run src/main.stet > out
echo "Main St, west" | diff - out
