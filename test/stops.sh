#!/bin/sh
set -e
stet build test/real_clock/main.stet -o tmp/stops
tmp/stops stops
