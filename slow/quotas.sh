#!/bin/sh
# The largest game that the quotas allow. Run it in an empty folder, with PROGRAM and PORT set.
set -e
exec "$(dirname "$0")/../test/largest.py" --quotas
