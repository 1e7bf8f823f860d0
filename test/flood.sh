#!/bin/sh
# Checks that one developer can't keep the officials from their work.
exec python3 -B "$(dirname "$0")/flood.py"
