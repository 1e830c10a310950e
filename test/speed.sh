#!/bin/sh
# Times large demos on real threads, one after another so that they don't slow each other down.
set -e

folder=$(mktemp -d)
trap 'rm -rf "$folder"' EXIT
stet build test/checks/main.stet -o "$folder/checks" > /dev/null
checks=$("$folder/checks" speed)
for check in $checks; do "$folder/checks" "$check"; done
