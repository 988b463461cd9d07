#!/bin/sh
# Checks that a lot's memory follows its objects down.
. tests/programs/trials.sh

# Each has ten seconds. That's counted in processor time, since other scripts run beside this one.
run_trial() { ulimit -t 10 && "$program" "$1"; }

build tests/programs/freed_memory.stet
run_trials events batches huge names long_name survivors wide_gaps narrow_gaps singles large_groups
