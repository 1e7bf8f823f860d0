#!/bin/sh
# Opens areas whose streets all resemble each other, on the built server.
exec python3 -B "$(dirname "$0")/alike_streets.py"
