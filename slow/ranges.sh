#!/bin/sh
# Checks that a range is quicker than the whole list on every core. This needs an idle machine, so
# it can't run beside the scripts in test/. Run it from the project's top.
set -e

stet build bench/ranges.stet -o tmp/ranges_alone
tmp/ranges_alone
