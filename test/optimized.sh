#!/bin/sh
# Compares the vector code with the plain reader and writer. Other tests run it a lane at a time.
set -e

stet test tests --optimized
stet test src/powers.tests --optimized
