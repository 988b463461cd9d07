#!/bin/sh
# Runs the package on real threads.
. test/programs/trials.sh

build test/programs/threads.stet --dev
"$program"
