#!/bin/sh
# Checks that unpacking is the quicker on every core, and for one list of twenty million values.
# That list's margin is about a tenth on four cores, and less on one. So this
# needs an idle machine with huge pages, and can't run beside the scripts in test/. Run it from the
# project's top.
set -e

stet build bench/quicker.stet -o tmp/quicker_alone
tmp/quicker_alone 50000 3
tmp/quicker_alone 20000000 101
STET_CORES=1 tmp/quicker_alone 20000000 101
