#!/bin/sh
# Plays large demos of many scenes on real threads. Each checks its own frames, overlap and memory.
set -e

folder=$(mktemp -d)
trap 'rm -rf "$folder"' EXIT
stet build bench/scenes.stet -o "$folder/scenes" > /dev/null
for demo in 1 2 3 4; do "$folder/scenes" $demo; done
