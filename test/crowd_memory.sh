#!/bin/sh
# Checks that the memory for crowds of sleepers is given back.
. tests/programs/trials.sh

build tests/programs/crowd_memory.stet --dev
"$program"
