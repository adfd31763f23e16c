#!/bin/sh
# A user's program gets its type of cell from a second package. If that type's `is_same` ignores a
# field, the program's own proof and release have to refuse it. slow/comparisons.sh has more cases.
set -e
. test/support/soil.sh

compare_by "$exact"
test "$(stet run)" = "[16, 16] [0, 1]"

compare_by "$loose"
is_refused stet prove
is_refused stet release
