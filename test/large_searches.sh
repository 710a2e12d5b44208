#!/bin/sh
set -e
stet build test/real_clock/large_searches.stet -o tmp/large_searches
tmp/large_searches
