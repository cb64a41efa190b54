#!/bin/sh
# Drains the hosts of all 10,000 copies at once. Run this as you would lose_hosts.sh.
set -e
exec "$(dirname "$0")/../test/largest.py" --move-all
