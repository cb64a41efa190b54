#!/bin/sh
# The largest cluster, which then loses half of its hosts. Run this in an empty folder, with the
# built program's path in PROGRAM and a free port in PORT.
set -e
exec "$(dirname "$0")/../test/largest.py" --companion --drain-all --strays --lose-hosts
