#!/bin/sh
# Tries the built program, $PROGRAM, in an empty folder.
set -e

printf '0\n1\n' | "$PROGRAM" - | grep -q '2 samples'
