#!/bin/sh
# Checks that the memory for crowds of sleepers is given back.
. test/programs/trials.sh

build test/programs/crowd_memory.stet --dev
"$program"
