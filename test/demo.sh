#!/bin/sh
# Plays the demo on real threads. Whatever the workers and the budget, its frames have to be those
# that one worker draws, one frame at a time.
set -e

folder=$(mktemp -d)
trap 'rm -rf "$folder"' EXIT
stet build demo/main.stet -o "$folder/demo" > /dev/null

# Takes the smallest budget, and then the demo's options.
compare() {
  least=$1
  shift
  "$folder/demo" "$@" --budget "$least" --workers 1 --in-flight 1 > "$folder/in_order"
  expected=$(grep '^Checksum' "$folder/in_order")
  for budget in "$least" $((least * 3 / 2)) $((least * 8)); do
    for workers in 2 4 16; do
      "$folder/demo" "$@" --budget "$budget" --workers "$workers" > "$folder/overlapped"
      grep -qx "$expected" "$folder/overlapped"
    done
  done

  if "$folder/demo" "$@" --budget $((least - 1)) 2> "$folder/refusal"; then exit 1; fi
  grep -q "at least $least" "$folder/refusal"
}

compare 25920000 --width 1920 --height 1080 --frames 8
grep -q '^No feedback' "$folder/overlapped"

compare 42508800 --width 1920 --height 1080 --frames 8 --zoom
test "$(grep -c '^Feedback' "$folder/overlapped")" = 1
grep -q '^Feedback through echo in frames 0 to 7 (zoom) ' "$folder/overlapped"

# Tiny passes make the threads meet at the lock as often as they can.
compare 328 --width 4 --height 4 --frames 5000 --zoom

"$folder/demo" --width 65 --height 37 --frames 3 --watch --timeline "$folder/trace.svg" \
  --still "$folder/last.ppm" > /dev/null
grep -q '</svg>' "$folder/trace.svg"
test "$(wc -c < "$folder/last.ppm")" -eq $((13 + 65 * 37 * 3))

# A start changes no pixel, even of a zoomer. Only the frames after it move the terminal's cursor.
"$folder/demo" --zoom --frames 30 --still "$folder/whole.ppm" > /dev/null
"$folder/demo" --zoom --frames 30 --start 27 --watch --still "$folder/last.ppm" > "$folder/started"
cmp "$folder/whole.ppm" "$folder/last.ppm"
grep -q '^Frames 27 to 29' "$folder/started"
test "$(grep -c '\[22A' "$folder/started")" = 2

"$folder/demo" --start 500 > "$folder/started"
grep -q '^No frames were traced' "$folder/started"

# With no frame to show, it leaves the still as it was, and saves an empty timeline.
"$folder/demo" --frames 3 --start 3 --still "$folder/last.ppm" --timeline "$folder/empty.svg" \
  > "$folder/started"
printf 'No frames were traced.\nChecksum of all frames: 0\n' | cmp - "$folder/started"
cmp "$folder/whole.ppm" "$folder/last.ppm"
grep -q '>0 frames' "$folder/empty.svg"
if grep -q '<g>' "$folder/empty.svg"; then exit 1; fi
