#!/bin/sh
# Runs the most photons that $PROGRAM allows, at up to the highest confidence. It takes minutes.
set -e
"$(dirname "$0")/../test/known_background.py" \
  1000000,1000000,0.9 1000000,0,0.9999999 0,1000000,0.9999999 1000000,994000,0.9999999
"$(dirname "$0")/../test/measured_background.py" \
  10000,1000,10,0.9999999 10000,700,10,0.9 10000,0,1,0.9999999 0,10000,1,0.9 \
  10000,1000000,0.01,0.9999999
