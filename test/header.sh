#!/bin/sh
# Checks that a released header agrees with README.md, which calls every claim proved. A release has
# to prove them all, but its header labels a type's `claim every method` as not proved.
set -eu

stet release twinyard.stet --lib c -o dist/released

grep -q "Claims proved" dist/released/twinyard.h
if grep -A 3 "not proved" dist/released/twinyard.h; then exit 1; fi
