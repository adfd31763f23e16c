#!/bin/sh
# Runs the optimized code on four million cells, in tiles that don't divide the grid. The benchmark
# fails if any tiling's answer differs from the undivided grid's.
set -e
stet build bench/main.stet -o tmp/bench
tmp/bench 2001
