#!/bin/sh
# Checks that tables of long numbers and hashes are compared quickly. Its limits are for optimized
# code, which a .stet script doesn't get, so this builds the program first.
set -e
stet build bench/numbers.stet -o tmp/numbers
tmp/numbers
