#!/bin/sh
# Checks the reports on a million rows.
. test/programs/trials.sh

build test/programs/reports.stet --dev
"$program"
