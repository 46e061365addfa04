#!/bin/sh
# A script's own build isn't optimized, and this one would then take over a minute.
set -eu

stet build measure/sizes.stet -o tmp/sizes
tmp/sizes
