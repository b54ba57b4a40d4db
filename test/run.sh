#!/bin/sh
# Runs the built program, $PROGRAM, on the demo.
set -eu
demo=$(dirname "$0")/../demo
out=$(mktemp)
trap 'rm -f "$out"' EXIT

"$PROGRAM" "$demo/plan.json" "$demo/storm.jsonl" --at 2027-01-07T09:00:00Z > "$out"
diff "$demo/standing.txt" "$out"

"$PROGRAM" "$demo/plan.json" --at 2027-01-07T09:00:00Z --json < "$demo/storm.jsonl" > "$out"
grep -qF '"first_clear_at":"2027-01-07T06:50:00.000Z"' "$out"
