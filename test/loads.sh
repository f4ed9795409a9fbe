#!/bin/sh
# Checks large.py's day as many loads from four growers, with and without a margin, on both lines.
set -e
python3 "$(dirname "$0")/large.py" 1 1.96 30
python3 "$(dirname "$0")/large.py" 0.1 "" 150
python3 "$(dirname "$0")/large.py" 0.1 5 150
