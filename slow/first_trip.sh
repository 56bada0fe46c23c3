#!/bin/sh
# Runs test/first_trip.py at the size of a country, which takes about two minutes. It needs the built
# program in PROGRAM, a free port in PORT and an empty database in DATABASE_URL.
set -e
COMMUNITIES=20000 exec "$(dirname "$0")/../test/first_trip.py"
