#!/bin/sh
# The time limits are for optimized code, which a .stet script here wouldn't get.
set -e
mkdir -p tmp
stet build timing/main.stet -o tmp/timing
tmp/timing
