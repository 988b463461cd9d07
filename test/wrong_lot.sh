#!/bin/sh
# Checks that each call panics on an object from another lot, and that a real process goes on
# afterward with its own lot as it was.
set -eu
folder=$(mktemp -d)
trap 'rm -rf "$folder"' EXIT

stet build tests/programs/wrong_lot.stet --dev -o "$folder/wrong_lot"
for call in lock lock_urgently try_lock wait notify_one notify_all is_set set wait_for_event \
  run_once; do
  if ! timeout 60 "$folder/wrong_lot" "$call" > "$folder/output" 2> "$folder/errors" ||
    ! printf 'stopped\nuntouched\n' | diff - "$folder/output" ||
    ! grep -q 'used outside the parking lot that it was made in' "$folder/errors"; then
    echo "$call wasn't refused in its caller alone:"
    cat "$folder/errors"
    exit 1
  fi
done
