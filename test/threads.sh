#!/bin/sh
# Runs the package on real threads.
. tests/programs/trials.sh

build tests/programs/threads.stet --dev
"$program"
