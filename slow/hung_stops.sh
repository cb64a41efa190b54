#!/bin/sh
# Blocks 9,600 followers, and drains their hosts during updates. Run it as you would lose_hosts.sh.
set -e
exec "$(dirname "$0")/../test/largest.py" --hung-stops
