#!/bin/sh
# Tries the other ways in which a loose `is_same` can reach a program, and proves and releases one
# whose `is_same` is right. Run it from the project's top. It takes a few minutes.
exec test/comparison.sh all
