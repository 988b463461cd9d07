#!/bin/sh
# Runs each trial of tests/programs/growing_memory.stet in a process of its own.
set -eu
folder=$(mktemp -d)
trap 'rm -rf "$folder"' EXIT

stet build tests/programs/growing_memory.stet -o "$folder/growing_memory"

status=0
for trial in large huge steps; do
  STET_MEMORY=1200M timeout 300 "$folder/growing_memory" "$trial" || status=1
done

exit $status
