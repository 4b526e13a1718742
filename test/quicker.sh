#!/bin/sh
# Checks that drawings unpack quicker than they pack. It uses one core, since the other scripts are
# running on the rest. slow/quicker.sh checks one long list, and several cores.
set -e

stet build bench/quicker.stet -o tmp/quicker
STET_CORES=1 tmp/quicker 4000 1
STET_CORES=1 tmp/quicker 50000 1
