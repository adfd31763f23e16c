#!/bin/sh
# Runs each of README.md's programs as it's printed, in a user's project, and compares its output with
# the one that's shown. Only those that take tiles out are granted `Random`.
set -e
. test/support/examples.sh

programs=$(grep -L '^test ' example*)
test -n "$programs"
for example in $programs; do
  enter_new_project "user_of_$example" tool
  cp "../$example" src/main.stet
  if grep -q '\.take_' src/main.stet; then grant_random; fi
  stet run > ../printed
  diff "../output${example#example}" ../printed
done
