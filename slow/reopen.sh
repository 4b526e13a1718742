#!/bin/sh
# Checks that drawings that stay open reopen quicker than they save, or else take at most a quarter
# longer than copying them. This needs an idle machine. Run it from the project's top.
set -e

runs=41
stet build bench/reopen.stet -o tmp/reopen

# Prints the median of one column of a file.
median() { cut -d ' ' -f "$1" "$2" | sort -n | sed -n "$((runs / 2 + 1))p"; }

for cores in 4 1; do
  : > tmp/reopen.unpack
  : > tmp/reopen.copy
  for _ in $(seq $runs); do
    for mode in unpack copy; do STET_CORES=$cores tmp/reopen $mode >> tmp/reopen.$mode; done
  done

  pack=$(median 1 tmp/reopen.unpack)
  unpack=$(median 2 tmp/reopen.unpack)
  copy=$(median 2 tmp/reopen.copy)
  echo "cores $cores: pack $((pack / 1000)) ms, unpack $((unpack / 1000)) ms, copy $((copy / 1000)) ms"
  [ "$unpack" -lt "$pack" ] || [ $((4 * unpack)) -le $((5 * copy)) ]
done
