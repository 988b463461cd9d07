#!/bin/sh
# Runs each trial of tests/programs/stopped_jobs.stet in a process of its own.
set -eu
folder=$(mktemp -d)
trap 'rm -rf "$folder"' EXIT

stet build tests/programs/stopped_jobs.stet -o "$folder/stopped_jobs"

# Stet logs each job that it stops, so only the end of the log is shown.
status=0
for trial in payments slow_payment large_free crowd owner owners makers small_free; do
  if ! timeout 300 "$folder/stopped_jobs" "$trial" 2> "$folder/log"; then
    echo "$trial failed:"
    tail -n 8 "$folder/log"
    status=1
  fi
done

exit $status
