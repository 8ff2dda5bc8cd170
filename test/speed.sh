#!/bin/sh
# Runs the checks of time in bench/checks/, one after another so that they don't slow each other.
set -e
stet run bench/checks/repeats.stet
stet run bench/checks/reworked.stet

# The limits of this one are for optimized code, which `stet run` doesn't make.
stet build bench/checks/numbers.stet -o tmp/numbers
tmp/numbers
