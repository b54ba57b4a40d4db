#!/bin/sh
# Runs the built program, $PROGRAM, on the demo.
set -eu
demo=$(dirname "$0")/../demo
out=$(mktemp)
trap 'rm -f "$out"' EXIT

"$PROGRAM" "$demo/plan.json" "$demo/storm.jsonl" --at 2027-01-07T09:00:00Z > "$out"
diff "$demo/standing.txt" "$out"

"$PROGRAM" "$demo/plan.json" --at 2027-01-07T09:00:00Z --json < "$demo/storm.jsonl" > "$out"
grep -qF '"first_clear_at":"2027-01-07T06:50:00.000Z"' "$out"

# At 08:00 the last handover is still to come. That warning is only given if the standing is printed,
# and nothing changes if it can't be given.
run_early() { "$PROGRAM" "$demo/plan.json" "$demo/storm.jsonl" --at 2027-01-07T08:00:00Z; }
run_early 2>&1 > "$out" | grep -q 'warning: 1 line .* line 15,'
printed=$(run_early 2>&-)
[ "$printed" = "$(cat "$out")" ]

status=0
run_early 2> "$out" >&- || status=$?
[ "$status" = 101 ]
if grep warning "$out"; then exit 1; fi
