#!/bin/sh
# Gets a thousand values out of twenty million in an optimized build. It uses one core, since the
# other scripts are running on the rest. slow/ranges.sh uses them all.
set -e

stet build bench/ranges.stet -o tmp/ranges
STET_CORES=1 tmp/ranges
