#!/bin/sh
# Builds the server, and times the results and the grouping screens of a list that has the most
# meanings and languages.
cd "$(dirname "$0")/.." && stet build || exit
PROGRAM=tmp/main PORT=${PORT:-8125} exec test/largest.py --full-list
