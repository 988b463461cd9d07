#!/bin/sh
# Runs each trial of tests/programs/freed_memory.stet in a process of its own.
set -eu
folder=$(mktemp -d)
trap 'rm -rf "$folder"' EXIT

stet build tests/programs/freed_memory.stet -o "$folder/freed_memory"

# Each has ten seconds. That's counted in processor time, since other scripts run beside this one.
for trial in events batches huge names long_name survivors wide_gaps narrow_gaps singles large_groups
do
  (ulimit -t 10 && "$folder/freed_memory" "$trial")
done
