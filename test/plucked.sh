#!/bin/sh
# Checks the made-up night again, with sweeps and tremolos in about half of its takes.
exec python3 "$(dirname "$0")/night.py" 12 1 0.3
