#!/bin/sh
# Runs the most combinations that --for allows through the built program, $PROGRAM. This takes over
# a minute, and writes files in the current folder.
exec "$(dirname "$0")/../test/counters.py" 100000
