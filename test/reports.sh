#!/bin/sh
# Checks the reports on a million rows.
. tests/programs/trials.sh

build tests/programs/reports.stet --dev
"$program"
