#!/bin/sh
# Saves and reopens the archive in optimized builds, with and without the versions for AVX-512.
# Tests run on one core, so this is also where drawings of every size are packed on several.
set -e

stet build bench/archive.stet -o tmp/archive
tmp/archive 2

stet build bench/archive.stet --no-avx512 -o tmp/archive_avx2
tmp/archive_avx2 2
