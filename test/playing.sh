#!/bin/sh
# Plays demos on real threads, and checks their frames, their memory and what their workers do.
set -e

folder=$(mktemp -d)
trap 'rm -rf "$folder"' EXIT
stet build test/checks/main.stet -o "$folder/checks" > /dev/null
checks=$("$folder/checks" playing)
for check in $checks; do "$folder/checks" "$check"; done
