#!/bin/sh
# Times large demos on real threads, one after another so that they don't slow each other down.
set -e

folder=$(mktemp -d)
trap 'rm -rf "$folder"' EXIT
stet build bench/loads/main.stet -o "$folder/loads" > /dev/null
for load in declaring reports tracing budgets beat slow-beat layers relay; do
  "$folder/loads" $load
done
