#!/bin/sh
# Checks large.py's day with a margin, on the large line and on the cramped one.
set -e
python3 "$(dirname "$0")/large.py" 1 1.96
python3 "$(dirname "$0")/large.py" 0.1 5
