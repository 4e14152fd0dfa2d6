#!/bin/sh
# Runs the built program, $PROGRAM, in an empty folder.
set -eu

test "$("$PROGRAM" 010.0.0.1)" = '10.0.0.1 or 8.0.0.1'
