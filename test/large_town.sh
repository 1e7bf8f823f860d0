#!/bin/sh
# Runs the built server at well over a real town's size.
exec python3 -B "$(dirname "$0")/large_town.py"
