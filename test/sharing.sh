#!/bin/sh
set -e
stet build test/real_clock/sharing.stet -o tmp/sharing
tmp/sharing
