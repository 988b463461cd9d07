#!/bin/sh
# Checks that each call panics on an object from another lot, and that a real process goes on
# afterward with its own lot as it was.
. tests/programs/trials.sh

run_trial() {
  timeout 60 "$program" "$1" > "$folder/output" &&
    printf 'stopped\nuntouched\n' | diff - "$folder/output" &&
    grep -q 'used outside the parking lot that it was made in' "$folder/log"
}

build tests/programs/wrong_lot.stet --dev
run_trials lock lock_urgently try_lock wait notify_one notify_all is_set set wait_for_event run_once
