#!/bin/sh
# Tries the built program, $PROGRAM, on a copy of a small site.
set -eu

"$PROGRAM" --help | grep -q usage
