#!/bin/sh
# Changes an edge's constant 1,000 times on 4096 x 4096, and checks the time and the next step.
set -e
stet build bench/heater.stet -o tmp/heater
tmp/heater
