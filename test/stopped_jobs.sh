#!/bin/sh
# Checks what a limit on processor time leaves behind.
. tests/programs/trials.sh

build tests/programs/stopped_jobs.stet
run_trials payments slow_payment large_free crowd owner owners makers small_free
