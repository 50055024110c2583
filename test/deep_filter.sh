#!/bin/sh
# This isn't part of scale.stet, since a script isn't optimized, and takes more stack for each level.
set -e
mkdir -p tmp
stet build tests/programs/deep_filter.stet -o tmp/deep_filter
tmp/deep_filter
