#!/bin/sh
# Runs twenty million values through an optimized build. Only that build uses vector instructions.
set -e

stet build bench/main.stet -o tmp/bench
tmp/bench
