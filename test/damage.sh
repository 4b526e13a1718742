#!/bin/sh
# Gives long damaged data to an optimized build, on one core and on several.
set -e

stet build tests/damage.stet -o tmp/damage
STET_CORES=1 tmp/damage
report=$(STET_CORES=4 tmp/damage)
echo "$report"

if [ "$(uname)" != Linux ] || [ "$(nproc)" -lt 2 ]; then
  echo "the refusals were right, but this machine can't show that several cores ran" > "$SKIP_FILE"
elif [ "${report##*Threads: }" -lt 2 ]; then
  echo "unpacking started no threads" >&2
  exit 1
fi
