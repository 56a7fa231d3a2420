#!/bin/sh
# Runs the largest map with a full plan of 10,000 riders, which takes over a minute.
# Usage: slow/full_plan.sh PROGRAM
set -e
project=$(cd "$(dirname "$0")/.." && pwd)
data=$(mktemp -d)
trap 'rm -r "$data"' EXIT
for script in largest largest_timetable; do
  PROGRAM=$1 PORT=${PORT:-8099} DATA=$data/$script "$project/test/$script.py" 10000
done
