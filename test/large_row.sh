#!/bin/sh
# This isn't part of scale.stet, since a script isn't optimized, and these rows take gigabytes.
set -e
mkdir -p tmp
stet build tests/programs/large_row.stet -o tmp/large_row
tmp/large_row
