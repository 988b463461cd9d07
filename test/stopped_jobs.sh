#!/bin/sh
# Checks what a limit on processor time leaves behind.
. test/programs/trials.sh

build test/programs/stopped_jobs.stet
run_trials payments slow_payment large_free crowd owner owners makers small_free
