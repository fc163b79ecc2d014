#!/bin/sh
# Runs the most photons that $PROGRAM allows, at up to the highest confidence. It takes minutes.
set -e
"$(dirname "$0")/../test/reference.py" \
  1000000,1000000,0.9 1000000,0,0.9999999 0,1000000,0.9999999 1000000,994000,0.9999999
