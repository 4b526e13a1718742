#!/bin/sh
# Packs twenty million edited dimensions tightly in optimized builds. Their checksums have to be the
# same on four cores as on one core without AVX-512.
set -e

stet build bench/edited.stet -o tmp/edited
stet build bench/edited.stet --no-avx512 -o tmp/edited_avx2
several=$(STET_CORES=4 tmp/edited 2) || { echo "$several"; exit 1; }
one=$(STET_CORES=1 tmp/edited_avx2 1) || { echo "$one"; exit 1; }
printf '%s\n' "$several" "$one"

[ "$(echo "$several" | sed 's/.* //')" = "$(echo "$one" | sed 's/.* //')" ]
