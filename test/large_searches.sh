#!/bin/sh
set -e
stet build test/real_clock/main.stet -o tmp/large_searches
tmp/large_searches large_searches
