#!/bin/sh
# Checks that a lot takes no more memory for having grown in steps.
. tests/programs/trials.sh

build tests/programs/growing_memory.stet
export STET_MEMORY=1200M
run_trials large huge steps
