#!/bin/sh
# Checks that the built program, $PROGRAM, starts and explains itself.
set -eu

"$PROGRAM" --help | grep -q usage
