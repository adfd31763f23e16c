#!/bin/sh
# Runs one glider for 10,000 steps on 4096 x 4096, and checks its cells, its counts and its time.
set -e
stet build bench/glider.stet -o tmp/glider
tmp/glider
