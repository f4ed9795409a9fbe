#!/bin/sh
# Checks large.py's day on a line of four tables, where most of the orders have to wait their turn.
exec python3 "$(dirname "$0")/large.py" 0.1
