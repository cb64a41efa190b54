#!/bin/sh
# The same as lose_hosts.sh, with every application spread. Run it in the same way.
set -e
exec "$(dirname "$0")/../test/largest.py" --spread --companion --drain-all --strays --lose-hosts
