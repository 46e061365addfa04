#!/bin/sh
# A script's own build isn't optimized, and this one would then take over a minute.
set -eu

stet build measure/memory_limits.stet -o tmp/memory_limits
tmp/memory_limits
